// Nothing is saved, so the browser has to ask before a reef is lost.
import test_tabs { BrowserTab, css, open_blank_tab, wait }
import ./helpers {
  drag_surface_to, ledger, lime_in_skeletons, look_at, open_bare_reef, open_reef, run_to,
  start_over, tap,
}

with test_tabs

test "the browser asks before a reef is reloaded" {
  set_time_limit(5m)
  tab = open_reef()
  wait(10s)
  tab.click("Pause")
  expect lime_in_skeletons(tab) > 0
  tab.reload()
  expect tab.browser_messages() == ["Leave site?"]
}

type Exit = reload | close | go_elsewhere

fn is_asked(tab: BrowserTab, exit: Exit) -> Bool {
  match exit {
    :reload => tab.reload()
    :close => tab.close()
    :go_elsewhere => tab.visit("/?elsewhere")
  }

  // A closed tab can't be read, but another in the same browser has its messages.
  open_blank_tab().browser_messages() == ["Leave site?"]
}

test "the browser asks however the page is left, from the first cell of skeleton" {
  set_time_limit(5m)
  tab = open_bare_reef()
  tap(tab, 430, 270)
  while lime_in_skeletons(tab) == 0 { wait(250ms) }
  expect is_asked(tab, each(Exit.all))
}

type Story = died | lost_gpu | spared | cleared | regrew | never_settled

test "whatever has happened, the browser asks just if there's skeleton" {
  set_time_limit(10m)
  (story, has_skeleton) = each(
    (Story.died, true),
    (Story.lost_gpu, true),
    (Story.spared, true),
    (Story.regrew, true),
    (Story.cleared, false),
    (Story.never_settled, false),
  )
  tab = open_bare_reef()
  tab.click("Hold")
  start_over(tab)
  tap(tab, 430, 270)
  wait(5s)
  expect lime_in_skeletons(tab) > 0
  match story {
    :died => {
      // At +40 m, it's too dark for any of them.
      drag_surface_to(tab, 40.0)
      wait(1s)
      expect tab.texts(css(".handle")) == ["+40.0 m"]
    }
    :lost_gpu => {
      tab.lose_gpu()
      wait(1s)
    }
    :spared => {
      tab.click("Start over")
      tab.click("Cancel")
    }
    :regrew => {
      start_over(tab)
      tap(tab, 430, 270)
      wait(5s)
    }
    :cleared => {
      tab.click("Pause")
      start_over(tab)
    }
    :never_settled => {
      start_over(tab)
      tap(tab, 620, 340)
      wait(5s)
    }
  }

  expect (lime_in_skeletons(tab) > 0) == has_skeleton
  expect is_asked(tab, :reload) == has_skeleton
  expect lime_in_skeletons(tab) == 0
}

test "the browser still asks while year 0 shows" {
  set_time_limit(5m)
  tab = open_reef()
  run_to(tab, 465)
  look_at(tab, 0)
  expect ledger(tab) == [0, 0, 0] and is_asked(tab, :reload)
}
