// The choices of larvae, sea, view and lime.
import ../draw/lenses { Lens }
import ../rules/kinds { Kind }
import ../sim/sea { Trend }
import ./presses
import ./session
import ./sowing

// A label shows its tip to a pointer, and its switch shows it to the keyboard's focus.
const planting_tip = "A touch plants one colony straight below it, and scatters no larvae"
const spawning_tip = "Corals spawn, and larvae drift in from other reefs"

pub view Controls() {
  <Choices label="Larvae">
    <Choice
      is_chosen={sowing.larva_kind is none}
      tip="Scatter all three kinds"
      on.choose={sowing.set_larva_kind(none)}
    >
      "Mixed"
    </Choice>
    for kind in Kind.all {
      <Choice
        is_chosen={sowing.larva_kind == kind}
        tip={needs(kind)}
        on.choose={sowing.set_larva_kind(kind)}
      >
        <i class="dot kind-{kind.name}"></i>{kind.label}
      </Choice>
    }
  </Choices>
  <div class="setting planting">
    <label data-tip={planting_tip}>
      <input
        type="checkbox"
        role="switch"
        data-tip={planting_tip}
        checked={sowing.is_planting}
        on.change={sowing.set_planting(checked)}
      />
      "Plant"
    </label>
    <small>"one coral where you point"</small>
  </div>
  <Choices label="Sea">
    for trend in Trend.all {
      <Choice
        is_chosen={session.timeline.ocean.trend == trend}
        is_locked={session.is_looking_back}
        tip={trend.description}
        on.choose={session.set_trend(trend, presses.on_panel())}
      >
        {trend.label}
      </Choice>
    }
  </Choices>
  <Choices label="View">
    for choice in Lens.all {
      <Choice
        is_chosen={session.lens == choice}
        tip={choice.description}
        on.choose={session.set_lens(choice)}
      >
        {choice.label}
      </Choice>
    }
  </Choices>
  <div class="setting">
    <span aria-hidden="true">"Lime"</span>
    // Its arrows mustn't reach the page, where they'd move the sea.
    <presses.Slider
      class="lime"
      aria-label="Lime supply"
      data-tip="How fast the currents bring dissolved lime"
      aria-disabled={session.is_looking_back}
      min="0"
      max="30"
      value={session.timeline.ocean.lime_per_year}
      on.input={session.set_lime_supply(value, presses.on_panel())}
      on.keydown.up={event.stop_propagation()}
      on.keydown.down={event.stop_propagation()}
    />
    <label data-tip={spawning_tip}>
      <input
        type="checkbox"
        role="switch"
        aria-disabled={session.is_looking_back}
        data-tip={spawning_tip}
        checked={session.timeline.ocean.spawning}
        on.change={session.set_spawning(checked, presses.on_panel())}
      />
      "Wild larvae"
    </label>
  </div>
}

fn needs(kind: Kind) -> Text {
  "Settles in {kind.light.0}–{kind.light.1}% light and {kind.surf.0}–{kind.surf.1}% surf"
}

view Choices(label: Str, children: view()) {
  <div class="setting">
    <span aria-hidden="true">{label}</span>
    <div class="segmented" role="group" aria-label={label}>children()</div>
  </div>
}

// One that's locked can still be pressed, so that the page can say why nothing happens.
view Choice(is_chosen: Bool, tip: Str, children: view(), on.choose, is_locked: Bool = false) {
  <button
    class="small"
    aria-pressed={is_chosen}
    aria-disabled={is_locked}
    data-tip={tip}
    on.click={on.choose()}
  >
    children()
  </button>
}

// Where all the lime has gone.
pub view Ledger() {
  <p class="ledger">
    <span><b>{session.timeline.shown().reef.supplied.with_commas()}</b>" lime supplied"</span>
    "="
    <span><b>{session.timeline.shown().reef.dissolved.with_commas()}</b>" dissolved"</span>
    "+"
    <span>
      <b>{session.timeline.shown().reef.lime_in_skeletons().with_commas()}</b>" in skeletons"
    </span>
  </p>
}
