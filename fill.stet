// The fill tool. It isn't a case of Tool, since a new case, or a new failure of `Stroke.add`, would
// stop programs that list those from building.

part of pixeltools

import ./drawing/area { Spread, area_of, is_area, is_too_large, is_within, spread_of }
import ./drawing/grid { cell_under, is_in_reach, is_on, is_or_mirrors, point_at, points_of }
import ./drawing/overlay { Overlay, erases, finishes, is_ink_at, is_preview, moves_on, remembers }

// A fill's area had more cells than its limit, or Shift would have had to search a grid that has.
pub data TooLarge { limit: Int }

TooLarge is Shown {
  fn text(self) -> Text { "the fill would go over its limit of {@limit} cells" }
}

const default_limit = 1_048_576

// One use of the fill tool, from when the pointer goes down until it comes up.
pub type Fill<T: Owned + Copy> {
  overlay: Overlay<T>,
  limit: Size,
  area: Set<Cell> = Set(),  // The latest area, without its mirror images.

  // The keys that were down when the area was found. Their Spread can't stand in for them: it
  // ignores Alt while Shift is down, but pressing Alt then still has to find the area again.
  keys: Keys = Keys { shift: false, alt: false },
}
  // As with Stroke, a plain claim would have to be proved again by each importer.
  claim every pub method {
    if (old self).is_valid() { @is_valid() }
  }

// Whether a fill covers just its area and that area's mirror images. Every fill does, since it
// starts that way and its methods keep it so.
spec fn Fill.is_valid(self) -> Bool {
  every cell: Cell {
    not @overlay.is_settled(cell)
      and @overlay.covers(cell)
        == any inside in @area { is_or_mirrors(@overlay.grid(), cell, inside) }
  }
}

// Begins a fill that will put `ink` in cells. It covers nothing until it has a sample. `limit` is
// the most cells that an area may have before mirroring, and that Shift may search.
pub fn Fill.new(grid: Grid, take ink: T, limit: Size = default_limit) -> Fill<T> {
  claim result.area.is_empty() and result.is_valid()
  claim every cell: Cell { identical(result.ink_at(cell), old ink) }
  claim result.overlay.grid() == grid and result.limit == limit

  Fill.checkered(grid, ink, ink, limit)
}

// Begins a fill that will put two inks in cells, as a checkerboard. See `ink_at`.
pub fn Fill.checkered(
  grid: Grid,
  take ink: T,
  take second_ink: T,
  limit: Size = default_limit,
) -> Fill<T> {
  claim result.area.is_empty() and result.is_valid()
  claim identical(result.overlay.inks, (old ink, old second_ink))
  claim result.overlay.grid() == grid and result.limit == limit

  Fill { overlay: Overlay.new(grid, (ink, second_ink)), limit }
}

// Covers the area under the pointer in place of the last one, and returns the cells whose preview
// has changed. Nothing is read or changed while the pointer stays in the area with the same keys.
//
// `value_at` reads the caller's picture. It's only asked about a cell that isn't covered, so the
// preview may be painted straight into that picture. `matches` says whether a cell's value belongs
// with the seed's. A refused sample changes nothing.
pub fn Fill.add(
  edit self,
  sample: Sample,
  value_at: fn(Cell) -> T,
  matches: fn(value: T, seed: T) -> Bool,
) -> List<Paint<T>> fails OutOfReach | TooLarge {
  claim (fails OutOfReach) == not is_in_reach(@overlay.grid(), sample.x, sample.y)
  claim if fails { identical(self, old self) }
  claim if succeeds { moves_on(old @overlay, @overlay, result) }
  claim remembers(old @overlay, @overlay, value_at)
  claim @limit == old @limit
  claim if succeeds { @keys == sample.keys() }

  // With no seed, a fill covers nothing.
  spec pointer = point_at((old @overlay).grid(), sample.x, sample.y)
  claim if pointer is some(latest) and cell_under(@overlay.grid(), latest) is none {
    succeeds and @area.is_empty()
  }

  // It stays as it is, or else takes the seed's area in the picture as it was before.
  spec spread = spread_of(sample.keys())
  claim if pointer is some(latest) and cell_under(@overlay.grid(), latest) is some(seed) {
    if (old @area).has(seed) and old @keys == sample.keys() {
      succeeds and identical(self, old self)
    } else if succeeds {
      is_area(
        @area,
        @overlay.grid(),
        seed,
        spread,
        cell => (old self).is_match(cell, seed, value_at, matches),
      ) and is_within(@limit, @area, @overlay.grid(), spread)
    } else {
      is_too_large(
        @limit,
        @overlay.grid(),
        seed,
        spread,
        cell => (old self).is_match(cell, seed, value_at, matches),
      )
    }
  }

  point = sample.point_in_reach(@overlay.grid())
  @area = match cell_under(@overlay.grid(), point) {
    some(seed) if @area.has(seed) and sample.keys() == @keys => return []
    some(seed) => @area_at(seed, spread_of(sample.keys()), value_at, matches)
      else fail TooLarge { limit: @limit }
    none => Set()
  }

  @keys = sample.keys()
  prove every cell in @area { is_on(@overlay.grid(), cell) }
  @overlay.update([], points_of(@area), value_at)
}

// Goes by the picture as it was before the fill, since the caller's may show the preview.
fn Fill.area_at(
  self,
  seed: Cell,
  spread: Spread,
  value_at: fn(Cell) -> T,
  matches: fn(T, T) -> Bool,
) -> Set<Cell>? {
  seed_value = @overlay.earlier(seed) else value_at(seed)
  area_of(
    @overlay.grid(),
    seed,
    spread,
    @limit,
    cell => matches(@overlay.earlier(cell) else value_at(cell), seed_value),
  )
}

// Returns every cell that the fill covers so far, each once.
pub fn Fill.preview(self) -> List<Cell> {
  claim is_preview(result, @overlay)

  // It's just the area and its mirror images.
  claim if @is_valid() {
    every cell: Cell {
      result.has(cell) == any inside in @area { is_or_mirrors(@overlay.grid(), cell, inside) }
    }
  }

  @overlay.preview()
}

// Returns the ink that a cell of the grid has while it's covered, just as `Stroke.ink_at` does.
pub fn Fill.ink_at(self, cell: Cell) -> T {
  claim is_ink_at(result, @overlay, cell)

  @overlay.ink_at(cell)
}

// Ends the fill, and returns one change for each cell of its preview.
pub fn Fill.finish(take self) -> List<Change<T>> {
  claim finishes(result, (old self).preview(), old @overlay)

  @overlay.changes()
}

// Abandons the fill, and returns the paints that erase its preview.
pub fn Fill.cancel(take self) -> List<Paint<T>> {
  claim erases(result, old @overlay)

  @overlay.erasure()
}

// Whether a cell matched the seed before the fill began.
spec fn Fill.is_match(
  self,
  cell: Cell,
  seed: Cell,
  value_at: fn(Cell) -> T,
  matches: fn(T, T) -> Bool,
) -> Bool {
  matches(@overlay.earlier(cell) else value_at(cell), @overlay.earlier(seed) else value_at(seed))
}
