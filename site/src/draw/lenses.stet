// Ways to look at the reef that show what the eye can't see.
import graphics { Grid }
import shading { Rgb, Rgba, Vec2, fract, rgb, saturate }
import ../rules/kinds { Conditions, Kind }
import ../rules/reef { Reef }
import ../rules/section { Spot }
import ./skeletons

pub table Lens | label: Str | description: Str {
  natural      | "Natural"  | "Each coral in the color of its kind"
  light        | "Light"    | "Yellow water is sunlit, and black water is deep or shaded"
  surf         | "Surf"     | "White water is rough, and dark blue water is calm"
  habitat      | "Habitat"  | "The water takes the colors of the larvae that could live in it"
  age          | "Age"      | "One color for each colony, by the year it settled: blue is oldest, and pale yellow newest"
}

// Goes through three colors as `amount` goes from 0 to 1. They're given as square roots, which the
// eye sees as evenly spaced.
fn ramp(low: Rgb, middle: Rgb, high: Rgb, amount: F32) -> Rgb {
  root = low.mix(middle, saturate(amount * 2)).mix(high, saturate(amount * 2 - 1))
  root * root
}

// The Age view's colors run from the year in which the oldest colony settled to that of the newest.
pub data AgeScale { first: Int, last: Int }

// Give it the present reef, so that the colors don't shift while looking back.
pub fn AgeScale.new(reef: Reef) -> AgeScale {
  (some(oldest), some(newest)) = (reef.colonies.first(), reef.colonies.last())
    else return AgeScale { first: 0, last: reef.year }

  AgeScale { first: oldest.settled, last: max(newest.settled, oldest.settled + 1) }
}

pub fn AgeScale.color_of(self, year: Int) -> Rgb {
  age_color(F32(year - @first) / F32(max(@last - @first, 1)))
}

// `newness` runs from 0 for the oldest colony to 1 for the newest.
pub fn age_color(newness: F32) -> Rgb {
  ramp(rgb(0.3, 0.2, 1), rgb(1, 0.3, 0.4), rgb(1, 0.98, 0.5), newness)
}

const kind_colors = Kind.all.map(kind => skeletons.color_of(kind))

fn water_tint(lens: Lens, reef: Reef, spot: Spot) -> Rgb {
  here = reef.conditions_at(spot)
  match lens {
    :light => ramp(rgb(0, 0, 0.12), rgb(0.75, 0.4, 0.12), rgb(1, 0.97, 0.5), F32(here.light) / 100)
    :surf => ramp(rgb(0, 0.1, 0.3), rgb(0.2, 0.6, 0.9), shading.white, F32(here.surf) / 100)
    :habitat => habitat_color(here, (spot.x + spot.y) / 6)
    :natural | :age => shading.black
  }
}

// Water that suits two kinds is striped with both.
fn habitat_color(here: Conditions, stripe: Int) -> Rgb {
  suited = Kind.all.filter(kind => kind.tolerates(here))
  if suited.is_empty() { return rgb(0, 0.01, 0.04) }
  kind_colors[Int(suited[stripe % suited.size])] * 0.5 + rgb(0.12, 0.12, 0.12)
}

pub fn Lens.tints_water(self) -> Bool { self is :light | :surf | :habitat }

// The map samples every second cell, both ways.
const columns = section.width / 2
const rows = section.height / 2

const sweeps_a_second = 4

// The colors that a lens gives the water. They come from the same rules that larvae go by, which
// are too slow to run everywhere on every frame, so a few rows are brought up to date at a time.
pub type TintMap { grid: Grid<u32>, lens: Lens = :natural, next_row: Size = 0 }

pub fn TintMap.new() -> TintMap { TintMap { grid: Grid.filled(columns, rows, u32(0)) } }

// The next update then does every row.
pub fn TintMap.forget(edit self) { @lens = :natural }

pub fn TintMap.update(edit self, reef: Reef, lens: Lens, seconds: F32) {
  due = if lens == @lens {
    (seconds * F32(sweeps_a_second * rows)).to_int_clamped(1, rows)
  } else {
    rows
  }

  @lens = lens
  if not lens.tints_water() { return }
  for _ in 0..due {
    y = @next_row
    @next_row = (y + 1) % rows
    row = List.filled_by(
      columns,
      x => water_tint(lens, reef, Spot { x: 2 * x, y: 2 * y }).opaque().to_bytes(),
    )
    @grid.cells.write(y * columns, row)
  }
}

pub fn TintMap.color_at(self, at: Vec2) -> Rgb {
  place = ((at - 0.5) / 2).max(Vec2.zero())
  (x, y) = (place.x.to_int_clamped(0, columns), place.y.to_int_clamped(0, rows))
  below = Rgba.from_bytes(@grid.at(x, y)).mix(Rgba.from_bytes(@grid.at(x + 1, y)), fract(place.x))
  above =
    Rgba.from_bytes(@grid.at(x, y + 1)).mix(Rgba.from_bytes(@grid.at(x + 1, y + 1)), fract(place.x))
  below.mix(above, fract(place.y)).rgb()
}
