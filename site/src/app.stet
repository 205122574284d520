// The page: a picture of the reef, with its controls laid over it.
import ./page/gauge { Gauge }
import ./page/picture { Picture }

view Page() {
  <main class="dark">
    <div class="stage">
      <Picture/>
      <Gauge/>
    </div>
  </main>
}
