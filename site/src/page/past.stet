// The frame and the banner that say that the picture is of the past.
import icons { Icon }
import ./clock
import ./presses
import ./session

pub view PastFrame() {
  if not session.is_looking_back { return }

  <div class="frame"></div>
  <div class="banner" class.refusing={presses.explain_past.running}>
    <Icon name={icons.history}/>
    <span role="status">
      if presses.explain_past.running { "The past can't be changed." } else { "Looking back" }
    </span>
    <button class="small" on.click={clock.back_to_now()}>"Back to now"</button>
  </div>
}
