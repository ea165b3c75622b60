// What a caller can choose when it makes a lasso.

part of lasso

pub data Options {
  // The search window extends at least this far around the last anchor and the pointer.
  margin: Distance = 32,

  // With none, only clicks make anchors.
  auto_anchors: AutoAnchors? = AutoAnchors {},

  // With a width, a route that clings stays this near to the pointer's trail, and margin has no
  // part.
  width: Distance? = none,
}

pub data AutoAnchors {
  // A stretch is fixed once it's shown again with the pointer this much further from its end.
  steady_for: Distance = 20,

  // A stretch of fewer steps than this isn't fixed, so that there aren't too many to back up over.
  min_stretch: Distance = 24,

  // Whether both of those count for less while the outline is short. Otherwise the hand can get
  // halfway around a small object before any anchor is laid, and the route flips to the near side.
  early: Bool = true,
}

// The options as they count when the anchored part has this many pixels.
fn AutoAnchors.at_size(self, anchored_size: Size) -> AutoAnchors {
  claim result.steady_for == @counted(@steady_for, anchored_size)
  claim result.min_stretch == @counted(@min_stretch, anchored_size)

  if not @early { return self }
  limit = 4 + anchored_size / 6
  AutoAnchors { ..self, steady_for: min(@steady_for, limit), min_stretch: min(@min_stretch, limit) }
}
