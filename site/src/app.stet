// The page: a picture of the reef, with its controls laid over the island's rock.
import widgets/dialog
import widgets/toasts
import widgets/tooltips
import ./page/controls { Controls, Ledger }
import ./page/curve { Curve }
import ./page/gauge { Gauge }
import ./page/hints
import ./page/keys { Help }
import ./page/labels { Labels }
import ./page/past { PastFrame }
import ./page/picture { Picture }
import ./page/presses
import ./page/probe { Probe }
import ./page/year_bar { YearBar }

view Page() {
  <main class="dark" on.keydown={keys.key_down(event)}>
    <div class="stage">
      <Picture/>
      <Labels/>
      <PastFrame/>
      <Gauge/>
      <Probe/>
      if hints.hint is some(hint) { <p class="hint">{hint}</p> }
    </div>
    <div class="dock">
      <presses.Panel>
        <YearBar/>
        <Controls/>
        <Ledger/>
      </presses.Panel>
      <Curve/>
    </div>
    <Help/>
    <toasts.ToastList/>
    <tooltips.Tooltips popup_class="tip"/>
    <dialog.ConfirmDialog/>
  </main>
}
