// A copy of the reef's cells, for shaders to read.
import graphics { Grid }
import shading { Vec2, floor, vec2 }
import ../rules/ground { Cell }
import ../rules/reef { Reef }
import ../rules/section { Spot, width }

// `year` is when the cell was filled. Each field is negative where it doesn't apply.
pub data Tile { colony: i32 = -1, year: F32 = -1 }

// `copied` counts the cells of the reef's history that the grid already has. After going back in
// time it has some from later than `year`, which are read as empty.
pub type Tiles { grid: Grid<Tile>, copied: Size = 0, year: F32 = 0 }

pub fn Tiles.new() -> Tiles { Tiles { grid: Grid.filled(width, section.height, Tile {}) } }

pub fn Tiles.update(edit self, reef: Reef) {
  @year = F32(reef.year)
  if reef.history.size <= @copied { return }
  for y in Set.of(reef.history[@copied..].map(spot => spot.y)) {
    @grid.cells.write(y * width, reef.ground.cells[y * width..(y + 1) * width].map(tile_for))
  }

  @copied = reef.history.size
}

fn Tiles.at(self, x: Int, y: Int) -> Tile {
  tile = @grid.at(x, y)
  if tile.year > @year { Tile {} } else { tile }
}

fn tile_for(cell: Cell) -> Tile {
  match cell {
    :skeleton(colony, _, year) => Tile { colony: i32(colony), year: F32(year) }
    :silt(year) => Tile { year: F32(year) }
    :open | :rock => Tile {}
  }
}

// A smooth average of `measure` over the nine cells around a place, which hides their corners.
inline fn blur(at: Vec2, measure: pure fn(Int, Int) -> Vec2) -> Vec2 {
  var sum = Vec2.zero()
  for k in 0..9 {
    center = at.map(floor) + vec2(F32(k % 3), F32(k / 3)) - 0.5
    (x, y) = (center.x.to_int_clamped(0, width - 1), center.y.to_int_clamped(0, section.height - 1))
    sum += measure(x, y) * (spline(at.x - center.x) * spline(at.y - center.y))
  }

  sum
}

// A quadratic B-spline, whose weights for three neighboring cells add up to 1.
fn spline(offset: F32) -> F32 {
  if offset.abs() < 0.5 { 0.75 - offset * offset } else { (1.5 - offset.abs()).powi(2) / 2 }
}

// How much of the ground around this place a colony built, from 0 to 1.
pub fn Tiles.share_of(self, colony: i32, at: Vec2) -> F32 {
  blur(at, (x, y) => @at(x, y).share_of(colony)).x
}

// The same figure, for code that isn't a shader.
pub fn share_in(reef: Reef, colony: i32, at: Vec2) -> F32 {
  blur(at, (x, y) => tile_for(reef.ground.at(Spot { x, y })).share_of(colony)).x
}

fn Tile.share_of(self, colony: i32) -> Vec2 {
  if @colony == colony { vec2(1, 0) } else { Vec2.zero() }
}

pub fn Tiles.year_at(self, at: Vec2) -> F32 {
  sum = blur(at, (x, y) => {
    tile = @at(x, y)

    // Silt outweighs the older skeletons in it, so that its layers run straight past them.
    weight: F32 = if tile.year < 0 { 0 } else if tile.colony < 0 { 1 } else { 0.01 }
    vec2(tile.year, 1) * weight
  })

  sum.x / max(sum.y, 1e-6)
}
