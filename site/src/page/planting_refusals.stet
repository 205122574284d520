// What the page says when a press plants nothing.
import widgets/toasts
import ../rules/kinds { Kind }
import ../sim/planting { Refusal }

// Its toast goes when it's stopped, so only the latest press is ever explained.
pub action explain(kind: Kind, refusal: Refusal) {
  restart if running

  _ = await toasts.show_with_button(
    "Nothing was planted. {reason(kind, refusal)}",
    "OK",
    duration: 5s,
  )
}

fn reason(kind: Kind, refusal: Refusal) -> Text {
  match refusal {
    :outside => "That's beyond the cutaway."
    :in_solid => "That's solid. Point at the water or the air above it."
    :dry => "The ground there isn't under water."
    :too_near_edge => "No coral can settle this near the edge."
    :light(found) => mismatch(kind, "light", kind.light, found)
    :surf(found) => mismatch(kind, "surf", kind.surf, found)
    :no_lime => "There isn't enough dissolved lime."
  }
}

fn mismatch(kind: Kind, need: Str, range: (Int, Int), found: Int) -> Text {
  "{kind.label} coral needs {range.0}–{range.1}% {need}, and the ground there gets {found}%."
}
