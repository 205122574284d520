// Nothing is saved, so the browser has to ask before a reef is lost.
import test_tabs { wait }
import ./helpers { ledger, open_reef }

with test_tabs

test "the browser asks before a reef is reloaded" {
  set_time_limit(5m)
  tab = open_reef()
  wait(10s)
  tab.click("Pause")
  expect ledger(tab)[2] > 0
  tab.reload()
  expect tab.browser_messages() == ["Leave site?"]
}
