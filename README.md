# lasso
A selection outline that clings to the edges in a picture as the pointer moves. See SPEC.md.
