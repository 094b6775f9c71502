// Samples in the middles of cells. This isn't a .tests file, since a program in test/ uses it too.

import pixeltools { Sample }

pub fn over(x: Int, y: Int, shift: Bool = false, alt: Bool = false) -> Sample {
  Sample { x: F64(x) + 0.5, y: F64(y) + 0.5, shift, alt }
}

pub fn with_shift(x: Int, y: Int) -> Sample { over(x, y, shift: true) }

pub fn with_alt(x: Int, y: Int) -> Sample { over(x, y, alt: true) }

pub fn with_both_keys(x: Int, y: Int) -> Sample { over(x, y, shift: true, alt: true) }

pub fn along(path: [(Int, Int)]) -> List<Sample> { path.map(((x, y)) => over(x, y)) }
