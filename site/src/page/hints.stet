// The line over the picture that suggests what to do next.
import ../sim/sea
import ./session
import ./sowing

pub live hint: Text? = if session.is_looking_back {
  none
} else if session.timeline.present.is_full() {
  some(edge_hint(session.timeline.present.sea.meters))
} else {
  hint_for(
    session.timeline.present.reef.year, session.has_sown, session.has_moved_sea, sowing.is_planting,
  )
}

fn edge_hint(sea_meters: F64) -> Text {
  advice = if sea_meters < sea.highest {
    "Raise the sea, or start over."
  } else {
    "Start over for a new one."
  }

  "The reef has run out of room at the edge of the cutaway. {advice}"
}

expect edge_hint(44.5).ends_with("cutaway. Raise the sea, or start over.")
expect edge_hint(45.0).ends_with("cutaway. Start over for a new one.")

// Someone who would rather just watch is soon left in peace.
table hint_for(year: Int, sown: Bool, moved_sea: Bool, planting: Bool) -> Text? {
  0..=1500 | false | _     | false => "Touch the water above the slope to scatter coral larvae."
  0..=1500 | false | _     | true  => "Touch the water above the slope to plant one coral."
  0..=3000 | true  | false | _     => "Now drag the sea's surface up or down."
  _        | _     | _     | _     => none
}
