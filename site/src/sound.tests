import test_tabs { open_tab }
import ./helpers { FakeSpeaker, steer, tune_lengths }

with test_tabs, Speaker = FakeSpeaker {}

test "each doorstep mutters and a win has a fanfare, unless the sound is off" {
  tab = open_tab("/")
  steer(tab, "nessene")
  expect tune_lengths() == [4, 4, 4, 5]
  tab.press("r")
  tab.click("Sound")
  steer(tab, "nessene")
  expect tune_lengths() == [4, 4, 4, 5]
}

test "a mutter that the browser doesn't allow yet is dropped, and not saved up" {
  tab = open_tab("/")
  Speaker.is_allowed.answer_next(false)
  steer(tab, "ne")
  expect tune_lengths().is_empty()
  steer(tab, "ss")
  expect tune_lengths() == [4]
}
