// Nothing is saved, so the page asks before the reef is lost.
import router
import widgets/dialog
import ./session

pub action ask_to_start_over() {
  skip if running

  detail = "The island's flank will be bare again."
  if await dialog.confirm(
    "Start over?",
    detail: detail,
    accept: "Clear the reef",
    is_destructive: true,
  ) {
    session.start_over()
  }
}

task ask_before_leaving {
  run while session.timeline.present.reef.has_skeleton()

  await router.ask_before_leaving("Leave the page? The reef will be lost.")
}
