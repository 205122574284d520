// What each cell of the section holds. A cell can be filled once, and never changes after that.
import ./kinds { Kind }
import ./section { Column, Level, Row, Spot, height, width }

// An open cell holds water or air, depending on where the sea stands.
pub type Cell = open | rock | silt(year: Int) | skeleton(colony: Size, kind: Kind, year: Int)

pub fn Cell.lime(self) -> Size {
  if self is :skeleton(_, kind, _) { kind.lime } else { 0 }
}

// When it was laid or built.
pub spec fn Cell.year(self) -> Int? {
  match self {
    :silt(year) | :skeleton(_, _, year) => year
    :open | :rock => none
  }
}

// What it held when this year ended.
pub fn Cell.as_of(self, year: Int) -> Cell {
  claim result == if @year() is some(filled) and filled > year { Cell.open } else { self }

  match self {
    :silt(filled) | :skeleton(_, _, filled) if filled > year => :open
    else => self
  }
}

// Sunlight meets the ground at `tops`, and waves meet it at `fronts`.
pub type Ground {
  pub readonly cells: List<Cell>,
  pub readonly tops: List<Level>,
  pub readonly fronts: List<Front>,
} where cells.size == width * height and tops.size == width and fronts.size == height
  // Nothing solid lies above a column's top, or beyond a row's front.
  claim every x: Column {
    every y: Row {
      @cells[y * width + x] is :open or (y < @tops[x] and x < @fronts[y])
    }
  }
  // Something solid lies just inside each.
  claim every x: Column {
    @tops[x] == 0 or @cells[(@tops[x] - 1) * width + x] is not :open
  }
  claim every y: Row {
    @fronts[y] == 0 or @cells[y * width + @fronts[y] - 1] is not :open
  }

// How far out to sea a row reaches, in columns.
pub type Front = Int where 0 <= it <= width

// Bare rock, which stands as high in each column as `bedrock` says.
pub fn Ground.new(bedrock: fn(Column) -> Level) -> Ground {
  claim result.lime() == 0
  claim every cell in result.cells { cell is :open | :rock }

  var ground = Ground {
    cells: List.filled(width * height, Cell.open),
    tops: List.filled(width, 0),
    fronts: List.filled(height, 0),
  }

  for x in 0..width {
    for y in 0..bedrock(x) {
      invariant ground.lime() == 0

      ground.fill(Spot { x, y }, :rock)
    }
  }

  ground
}

pub fn Ground.at(self, spot: Spot) -> Cell { @cells[spot.index()] }

pub fn Ground.is_open(self, spot: Spot) -> Bool {
  claim result == (@at(spot) is :open)

  @cells[spot.index()] is :open
}

// Whether a solid cell touches an open one that lies under this level.
pub fn Ground.has_gap_beside(self, cell: Spot, level: Level) -> Bool {
  claim if not @is_open(cell) {
    result == any other: Spot { cell.touches(other) and @is_open(other) and other.y < level }
  }

  any y in max(cell.y - 1, 0)..min(cell.y + 2, level) {
    any x in max(cell.x - 1, 0)..min(cell.x + 2, width) { @is_open(Spot { x, y }) }
  }
}

pub spec fn Ground.is_built_by(self, spot: Spot, colony: Int) -> Bool {
  @at(spot) is :skeleton(builder, _, _) and builder == colony
}

// Whether all that differs from `earlier` is open cells that were filled in this year, below this
// level.
pub spec fn Ground.adds_to(self, earlier: Ground, level: Int, year: Int) -> Bool {
  every spot: Spot {
    @at(spot) == earlier.at(spot)
      or (earlier.is_open(spot) and spot.y < level and @at(spot).year() == year)
  }
}

// The lime in all the skeletons, counted cell by cell.
pub fn Ground.lime(self) -> Int { @cells.sum(cell => cell.lime()) }

// The lime in the skeletons that had been built by the end of this year.
pub spec fn Ground.lime_by(self, year: Int) -> Int { @cells.sum(cell => cell.as_of(year).lime()) }

// The ground as this year ended.
pub fn Ground.as_of(self, year: Int) -> Ground {
  claim every spot: Spot { result.at(spot) == @at(spot).as_of(year) }
  claim result.lime() == @lime_by(year)
  claim every earlier in 0..year { result.lime_by(earlier) == @lime_by(earlier) }

  cells = @cells.map(cell => cell.as_of(year))
  tops = List.filled_by(width, x => top_below(cells, x, @tops[x]))
  fronts = List.filled_by(height, y => front_within(cells, y, @fronts[y]))
  Ground { cells, tops, fronts }
}

fn top_below(cells: [Cell], x: Column, limit: Level) -> Level {
  require cells.size == width * height

  claim result == 0 or cells[(result - 1) * width + x] is not :open
  claim every y in result..limit { cells[y * width + x] is :open }

  for y in reverse 0..limit {
    if cells[y * width + x] is not :open { return y + 1 }
  }

  0
}

fn front_within(cells: [Cell], y: Row, limit: Front) -> Front {
  require cells.size == width * height

  claim result == 0 or cells[y * width + result - 1] is not :open
  claim every x in result..limit { cells[y * width + x] is :open }

  for x in reverse 0..limit {
    if cells[y * width + x] is not :open { return x + 1 }
  }

  0
}

// Does nothing if the spot is already filled.
pub fn Ground.fill(edit self, spot: Spot, cell: Cell) {
  claim every year: Int {
    if cell.as_of(year) is :open { @lime_by(year) == old @lime_by(year) }
  }

  if cell is :open or not @is_open(spot) { return }
  @cells[spot.index()] = cell
  @tops[spot.x] = max(@tops[spot.x], spot.y + 1)
  @fronts[spot.y] = max(@fronts[spot.y], spot.x + 1)
}

// Building never moves a row's front back.
pub proof fn fronts_only_advance(earlier: Ground, later: Ground, level: Int, year: Int) {
  require later.adds_to(earlier, level, year)

  claim every y: Row { earlier.fronts[y] <= later.fronts[y] }

  prove every y: Row {
    if earlier.fronts[y] > 0 { earlier.fronts[y] <= later.fronts[y] }
  } by {
    lies_within_outline(later, Spot { x: earlier.fronts[y] - 1, y })
  }
}

// The type's first claim, for one spot.
pub proof fn lies_within_outline(ground: Ground, spot: Spot) {
  claim ground.is_open(spot) or (spot.y < ground.tops[spot.x] and spot.x < ground.fronts[spot.y])
}
