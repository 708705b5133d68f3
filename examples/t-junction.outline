# The whole display, but for its top right corner.
display 8 4
bits 0
corner 0 0
corner 6 0
corner 8 2
corner 8 4
corner 0 4
