// What there is to say about one spot of the section.
import ../rules/kinds { Conditions, Kind }
import ../rules/reef { Fate, Reef }
import ../rules/section { Spot }

pub data Reading { title: Text, details: List<Text> }

// Returns none for air and bare rock.
pub fn reading_at(reef: Reef, spot: Spot) -> Reading? {
  match reef.ground.at(spot) {
    :open if spot.y < reef.sea_level =>
      water_reading(reef.sea_level - spot.y, reef.conditions_at(spot))
    :open | :rock => none
    :silt(year) => Reading { title: "Silt", details: ["Laid down in year {year.with_commas()}"] }
    :skeleton(colony, kind, year) => Reading {
      title: "{kind.label} coral",
      details: [
        "Built in year {year.with_commas()}",
        reef.colonies[colony].fate.map(epitaph) else "Still alive",
      ],
    }
  }
}

fn water_reading(depth: Int, here: Conditions) -> Reading {
  meters = F64(depth) / F64(section.cells_per_meter)
  suited = Kind.all.filter(kind => kind.tolerates(here)).map(kind => kind.name).join(" and ")
  Reading {
    title: "{meters.to_fixed(1)} m deep",
    details: [
      "Light {here.light}%, surf {here.surf}%",
      if suited.is_empty() { "Suits no larvae" } else { "Suits {suited} larvae" },
    ],
  }
}

table epitaph(fate: Fate) -> Str {
  :stranded => "Left dry by a falling sea"
  :darkened => "Drowned, too far below the light"
  :battered => "Killed by heavy surf"
  :becalmed => "Starved in calm water"
  :crowded  => "Shaded out by its neighbors"
  :aged     => "Died of old age"
}
