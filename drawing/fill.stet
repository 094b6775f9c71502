// The fill tool. It isn't a case of Tool, since a new case, or a new failure of `Stroke.add`, would
// stop programs that list those from building.

part of pixeltools

// A fill's area had more cells than its limit, or Shift would have had to search a grid that has.
pub data TooLarge { limit: Int }

TooLarge is Shown {
  fn text(self) -> Text { "the fill would go over its limit of {@limit} cells" }
}

// One use of the fill tool, from when the pointer goes down until it comes up.
pub type Fill<T: Owned + Copy> {
  overlay: Overlay<T>,
  limit: Size,
  area: Set<Cell> = Set(),              // The latest area, without its mirror images.
  keys: (Bool, Bool) = (false, false),  // Whether Shift and Alt were down when it was found.
}

// Begins a fill that will put `ink` in cells. It covers nothing until it has a sample. `limit` is
// the most cells that an area may have before mirroring, and that Shift may search.
pub fn Fill.new(grid: Grid, take ink: T, limit: Size = 1_048_576) -> Fill<T> {
  Fill { overlay: Overlay.new(grid, ink), limit }
}

fn Fill.grid(self) -> Grid { @overlay.cover.grid }

// Covers the area under the pointer in place of the last one, and returns the cells whose preview
// has changed. Nothing is read or changed while the pointer stays in the area with the same keys.
//
// `value_at` reads the caller's picture. It's only asked about a cell that isn't covered, so the
// preview may be painted straight into that picture. `matches` says whether a cell's value belongs
// with the seed's. A refused sample changes nothing.
pub fn Fill.add(
  edit self,
  sample: Sample,
  value_at: fn(Cell) -> T,
  matches: fn(value: T, seed: T) -> Bool,
) -> List<Paint<T>> fails OutOfReach | TooLarge {
  point = point_at(@grid(), sample.x, sample.y)
    else fail OutOfReach { x: sample.x, y: sample.y, margin: @grid().margin }

  keys = (sample.shift, sample.alt)
  @area = match cell_under(@grid(), point) {
    some(seed) if @area.has(seed) and keys == @keys => return []
    some(seed) => @area_at(seed, spread_of(sample), value_at, matches)
      else fail TooLarge { limit: @limit }
    none => Set()
  }

  @keys = keys
  @overlay.update([], @area.map(cell => Point { x: cell.x, y: cell.y }), value_at)
}

fn spread_of(keys: Sample) -> Spread {
  if keys.shift { :everywhere } else if keys.alt { :corners } else { :edges }
}

// Goes by the picture as it was before the fill, since the caller's may show the preview.
fn Fill.area_at(
  self,
  seed: Cell,
  spread: Spread,
  value_at: fn(Cell) -> T,
  matches: fn(T, T) -> Bool,
) -> Set<Cell>? {
  seed_value = @overlay.earlier(seed) else value_at(seed)
  area_of(
    @grid(),
    seed,
    spread,
    @limit,
    cell => matches(@overlay.earlier(cell) else value_at(cell), seed_value),
  )
}

// Returns every cell that the fill covers so far, each once.
pub fn Fill.preview(self) -> List<Cell> { @overlay.cover.cells.keys() }

// Ends the fill, and returns one change for each cell of its preview.
pub fn Fill.finish(take self) -> List<Change<T>> { @overlay.changes() }

// Abandons the fill, and returns the paints that erase its preview.
pub fn Fill.cancel(take self) -> List<Paint<T>> { @overlay.erasure() }
