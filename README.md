# pixeltools
Turns pointer movement into tidy cells on a coarse grid.
