import test_tabs { open_tab }
import ./game { steer }

pub data FakeSpeaker {}

pub FakeSpeaker is Speaker {
  fn is_allowed(self) -> Bool { true }
  fn play(self, _frequencies: [F64], _beat: F64) {}
}

with test_tabs, Speaker = FakeSpeaker {}

// A mutter has four notes, and the fanfare has five.
pub fn tune_lengths() -> List<Int> { Speaker.play.calls.map(call => call.args.frequencies.size) }

test "each doorstep mutters and a win has a fanfare, unless the sound is off" {
  tab = open_tab("/")
  steer(tab, "nessene")
  expect tune_lengths() == [4, 4, 4, 5]
  tab.press("r")
  tab.click("Sound")
  steer(tab, "nessene")
  expect tune_lengths() == [4, 4, 4, 5]
}

test "a mutter that the browser doesn't allow yet is dropped, and not saved up" {
  tab = open_tab("/")
  Speaker.is_allowed.answer_next(false)
  steer(tab, "ne")
  expect tune_lengths().is_empty()
  steer(tab, "ss")
  expect tune_lengths() == [4]
}
