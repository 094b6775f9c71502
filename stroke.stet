// The pencil, the line and the ellipse.

part of pixeltools

import ./drawing/grid { holds, is_in_reach, lands_on, point_at }
import ./drawing/overlay {
  Overlay, erases, finishes, is_ink_at, is_preview, moves_on, remembers, shows,
}
import ./drawing/pencil { Pencil, follows }
import ./drawing/shape { Shape, is_dragged }
import ./drawing/tidying { tidied }

pub type Tool = pencil | line | ellipse

// One use of a tool, from when the pointer goes down until it comes up.
pub type Stroke<T: Owned + Copy> { overlay: Overlay<T>, gesture: Gesture }
  // A plain claim on a generic type would have to be proved again by each importer, for its own
  // cell type, and could stop its release. So it's the overlay's Cover that claims to be on the
  // grid and symmetric, which holds whatever code makes or changes a stroke.
  claim every pub method {
    if (old self).is_valid() { @is_valid() }
  }

// What a stroke's tool keeps from one sample to the next.
type Gesture = pencil(Pencil) | shape(Shape)

// Whether a stroke covers just the cells where its pencil's trail, or its latest shape, lands.
// Every stroke does, since it starts that way and its methods keep it so.
spec fn Stroke.is_valid(self) -> Bool {
  match @gesture {
    :pencil(pencil) => shows(@overlay, pencil.settled(), pencil.draft())
    :shape(shape) => shows(@overlay, [], shape.points)
  }
}

// Begins a stroke that will put `ink` in cells. It covers nothing until it has a sample.
pub fn Stroke.new(grid: Grid, tool: Tool, take ink: T) -> Stroke<T> {
  claim result.overlay.cover.cells.is_empty()
  claim every cell: Cell { identical(result.ink_at(cell), old ink) }
  claim result.overlay.grid() == grid and is_unused(result.gesture, tool)
  claim result.is_valid()

  Stroke.checkered(grid, tool, ink, ink)
}

// Begins a stroke that will put two inks in cells, as a checkerboard. See `ink_at`.
//
// The second ink isn't an optional argument of `new`, since for cells that are optional
// themselves, an ink of `none` would be taken for no second ink.
pub fn Stroke.checkered(grid: Grid, tool: Tool, take ink: T, take second_ink: T) -> Stroke<T> {
  claim result.overlay.cover.cells.is_empty()
  claim identical(result.overlay.inks, (old ink, old second_ink))
  claim result.overlay.grid() == grid and is_unused(result.gesture, tool)
  claim result.is_valid()

  gesture: Gesture = match tool {
    :pencil => :pencil(Pencil.new())
    :line => :shape(Shape.new(:line))
    :ellipse => :shape(Shape.new(:ellipse))
  }

  Stroke { overlay: Overlay.new(grid, (ink, second_ink)), gesture }
}

// Follows the pointer, and returns the cells whose preview has changed: ink for those that are
// newly covered, and the earlier value for those that are taken back.
//
// `value_at` reads the caller's picture. It's only asked about a cell that isn't covered yet, so
// the preview may be painted straight into that picture. A refused sample changes nothing.
pub fn Stroke.add(edit self, sample: Sample, value_at: fn(Cell) -> T) -> List<Paint<T>>
    fails OutOfReach {
  claim (fails OutOfReach) == not is_in_reach(@overlay.grid(), sample.x, sample.y)
  claim if fails { identical(self, old self) }
  claim if succeeds { moves_on(old @overlay, @overlay, result) }
  claim remembers(old @overlay, @overlay, value_at)

  // The tool goes on to the point that holds the sample.
  spec pointer = point_at((old @overlay).grid(), sample.x, sample.y)
  claim if succeeds {
    pointer is some(latest)
      and holds(latest, sample.x, sample.y)
      and goes_on(old @gesture, @gesture, latest, sample.keys())
  }

  point = sample.point_in_reach(@overlay.grid())
  match edit @gesture {
    :pencil(pencil) => {
      draft = pencil.move_to(point)
      @overlay.update(pencil.newly_settled, draft, value_at)
    }

    // Nothing of a shape is settled, since the next sample replaces all of it.
    :shape(shape) => @overlay.update([], shape.drag_to(point, sample.keys()), value_at)
  }
}

// Returns every cell that the stroke covers so far, each once.
pub fn Stroke.preview(self) -> List<Cell> {
  claim is_preview(result, @overlay)

  // A pencil shows the pointer's whole walk, with only its trembles and corners left out.
  claim if @is_valid() and @gesture is :pencil(pencil) and pencil.trail is some(trail) {
    every cell: Cell {
      result.has(cell) == any point in tidied(trail.walk) { lands_on(@overlay.grid(), point, cell) }
    }
  }

  // Any other tool shows its latest shape.
  claim if @is_valid() and @gesture is :shape(shape) {
    every cell: Cell {
      result.has(cell) == any point in shape.points { lands_on(@overlay.grid(), point, cell) }
    }
  }

  proof {
    if @gesture is :pencil(pencil) and pencil.trail is some(trail) {
      prove trail.path() == tidied(trail.walk)
    }
  }

  @overlay.preview()
}

// Returns the ink that a cell of the grid has while it's covered: the first if its x + y is even,
// and the second if that's odd. A cell past a mirror's axis has its image's ink.
pub fn Stroke.ink_at(self, cell: Cell) -> T {
  claim is_ink_at(result, @overlay, cell)

  @overlay.ink_at(cell)
}

// Ends the stroke, and returns one change for each cell of its preview.
pub fn Stroke.finish(take self) -> List<Change<T>> {
  claim finishes(result, (old self).preview(), old @overlay)

  @overlay.changes()
}

// Abandons the stroke, and returns the paints that erase its preview.
pub fn Stroke.cancel(take self) -> List<Paint<T>> {
  claim erases(result, old @overlay)

  @overlay.erasure()
}

// Whether a gesture is a tool's, and has had no sample yet.
spec fn is_unused(gesture: Gesture, tool: Tool) -> Bool {
  match tool {
    :pencil => gesture is :pencil(pencil) and pencil.trail is none
    :line => gesture is :shape(shape) and shape.kind is :line and shape.start is none
    :ellipse => gesture is :shape(shape) and shape.kind is :ellipse and shape.start is none
  }
}

// Whether a gesture has kept its tool, and done what that tool does with a sample.
spec fn goes_on(before: Gesture, after: Gesture, pointer: Point, keys: Keys) -> Bool {
  match before {
    :pencil(earlier) => after is :pencil(later) and follows(earlier, later, pointer)
    :shape(earlier) => after is :shape(later) and is_dragged(earlier, later, pointer, keys)
  }
}
