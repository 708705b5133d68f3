# Vertex 4 lies on the long edge of triangle 0, until rounding moves it off.
bits 2
vertex 0 0
vertex 32 0
vertex 32 16
vertex 0 16
vertex 12 6
triangle 0 1 2
triangle 0 4 3
triangle 4 2 3
