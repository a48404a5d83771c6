// Follows the water of an indoor sturgeon farm, for a program in C.
