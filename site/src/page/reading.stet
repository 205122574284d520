// What there is to say about one place in the picture.
import shading { Vec2 }
import ../rules/kinds { Kind }
import ../rules/reef { Colony, Fate, Reef }
import ../rules/section { Spot }
import ../sim/island
import ../sim/sea { Sea }
import ../sim/silt { Seabed }
import ../sim/world { World }
import ./sight

// Coral and silt have the `year` in which they were built or laid down.
pub data Reading { title: Text, details: List<Text>, year: Int? = none }

const too_near_edge = "Nothing can settle this near the edge"

// Returns none for air and bare rock.
pub fn reading_at(world: World, at: Vec2) -> Reading? {
  spot = sight.spot_seen_at(world, at) else return reading_past_edge(world.reef, at)
  cell_reading(world.reef, world.bed, world.seas, spot)
}

// A wide window shows water beyond the section.
fn reading_past_edge(reef: Reef, at: Vec2) -> Reading? {
  depth = reef.sea_level - (try at.y.floor().to_int())
  if depth <= 0 or at.y < island.rock_height(at.x) { return none }
  Reading { title: depth_title(depth), details: [too_near_edge] }
}

fn cell_reading(reef: Reef, bed: Seabed, seas: [Sea], spot: Spot) -> Reading? {
  match reef.ground.at(spot) {
    :open if spot.y < reef.sea_level => water_reading(reef, bed, spot)
    :open | :rock => none
    :silt(year) => Reading {
      title: "Silt",
      details: ["Laid down in year {year.with_commas()}"],
      year,
    }
    :skeleton(colony, kind, year) => Reading {
      title: "{kind.label} coral",
      details: [
        "Built in year {year.with_commas()}, under {in_meters(seas[year].level() - spot.y)} of water",
        life_story(reef.colonies[colony]),
      ],
      year,
    }
  }
}

fn in_meters(cells: Int) -> Text {
  meters = F64(cells) / F64(section.cells_per_meter)
  "{meters.to_fixed(1)} m"
}

fn depth_title(depth: Int) -> Text { "{in_meters(depth)} deep" }

fn water_reading(reef: Reef, bed: Seabed, spot: Spot) -> Reading {
  here = reef.conditions_at(spot)
  suited = Kind.all.filter(kind => kind.tolerates(here)).map(kind => kind.name).join(" and ")
  Reading {
    title: depth_title(reef.sea_level - spot.y),
    details: [
      "Light {here.light}%, surf {here.surf}%",
      if bed.is_too_near_edge(spot.x, spot.y) {
        too_near_edge
      } else if suited.is_empty() {
        "Suits no larvae"
      } else {
        "Suits {suited} larvae"
      },
    ],
  }
}

fn life_story(colony: Colony) -> Text {
  (some(fate), some(year)) = (colony.fate, colony.died) else return "Still alive"
  "{epitaph(fate)}, in year {year.with_commas()}"
}

table epitaph(fate: Fate) -> Str {
  :stranded  => "Left dry by a falling sea"
  :darkened  => "Drowned, too far below the light"
  :battered  => "Killed by heavy surf"
  :becalmed  => "Starved in calm water"
  :crowded   => "Shaded out by its neighbors"
  :aged      => "Died of old age"
  :smothered => "Smothered by silt or other coral"
}
