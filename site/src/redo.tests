// Redo, as it's played in the page. map.tests tries it after a drag.
import test_tabs { css, open_tab, wait }
import ./helpers { FakeSpeaker, Key, has_tick, line, prompt, rumor, steer, tune_lengths }
import ./speaker { Speaker }

with test_tabs, Speaker = FakeSpeaker {}

fn fanfare_count() -> Int { tune_lengths().count(notes => notes == 5) }

test "one Redo puts back what Undo, a tap and Start over took off" {
  tab = open_tab("/")
  steer(tab, "ness")
  four_lanes = line(tab)
  expect tab.is_disabled("Redo")
  tab.press("backspace")
  tab.click("the Baker")
  tab.press("r")
  tab.click("Redo")
  expect line(tab) == four_lanes and tab.is_disabled("Redo")
  expect rumor(tab) == "Four hares carried two vicars at the market"
  tab.press("backspace")
  expect rumor(tab) == "Two vicars carried four hares at the market"
}

test "Redo outlasts a refused move and a hint, but not a new lane" {
  tab = open_tab("/")
  steer(tab, "ness")
  four_lanes = line(tab)
  for key in ["r", "left", "h"] { tab.press(key) }
  expect tab.count(css(".hint-lane")) == 1
  tab.press("y")
  expect line(tab) == four_lanes and tab.count(css(".hint-lane")) == 0
  for key in ["r", "down"] { tab.press(key) }
  one_lane = line(tab)
  tab.press("y")
  expect line(tab) == one_lane and rumor(tab) == "One vicar carried two hares at the market"
}

test "Y clears a hint or a complaint, but only if there's something to redo" {
  (key, words) = each(("left", "No lane runs that way."), ("h", "Psst!"))
  tab = open_tab("/")
  for pressed in ["up", key, "y"] { tab.press(pressed) }
  expect prompt(tab).starts_with(words)
  for pressed in ["r", key] { tab.press(pressed) }
  expect prompt(tab).starts_with(words)
  tab.press("y")
  expect prompt(tab) == "The headline's red words are still missing from the rumor."
}

test "a winning line is put back quietly, even after another village and a reload" {
  tab = open_tab("/")
  steer(tab, "nessene")
  wait(1s)
  tab.click("Close")
  tab.press("r")
  tab.click("No. 2: Don't Tell the Widow")
  expect tab.is_disabled("Redo")
  tab.click("No. 1: Pass It On (won)")
  tab.reload()
  tab.press("y")
  wait(2s)
  expect prompt(tab).starts_with("Scoop!")
  expect fanfare_count() == 1 and tab.count(css("dialog")) == 0
  tab.click("Read all about it")
  expect tab.texts(css("dialog .speaker b"))
    == ["The dull fact", "1. The Baker", "2. The Widow", "3. The Twins"]
}

test "a win isn't celebrated when it's redone, but is when its last lane is drawn again" {
  tab = open_tab("/")
  steer(tab, "nessene")
  for key in ["r", "y"] { tab.press(key) }
  wait(2s)
  expect prompt(tab).starts_with("Scoop!")
  expect fanfare_count() == 1 and tab.count(css("dialog")) == 0
  steer(tab, "we")
  wait(1s)
  expect fanfare_count() == 2 and tab.count(css("dialog")) == 1
}

test "two tabs in one village each have their own Redo, and the later move's is kept" {
  (one, other) = (open_tab("/"), open_tab("/"))
  steer(one, "ne")
  steer(other, "se")
  (first_line, second_line) = (line(one), line(other))
  for key in ["r", "y"] {
    one.press(key)
    other.press(key)
  }

  expect line(one) == first_line and line(other) == second_line
  one.press("r")
  other.reload()
  other.press("y")
  expect line(other) == first_line
}

test "Redo and the tick work when nothing can be saved" {
  tab = open_tab("/")
  tab.set_storage_full(true)
  steer(tab, "nessene")
  for key in ["r", "y"] { tab.press(key) }
  expect tab.texts(css(".journey .stamp")) == ["Scoop!"] and has_tick(tab)
}

type Step = press(Key) | tap_baker | hint | redo | reload | change_village
type Steps = List<Step> where it.size <= 12
data Lines { shown: Text, last_drawn: Text }

test "after any steps, Redo gives the line as it was last drawn in that village" (steps: Steps) {
  set_time_limit(120s)

  // These tales' wells are at the same corner, so a line through one would fit the other.
  links = [css("nav a", text: "2"), css("nav a", text: "3")]
  tab = open_tab("/?village=tale-2")
  var villages = List.filled(2, Lines { shown: line(tab), last_drawn: line(tab) }), here = 0

  // There's something to redo at the start, and both villages are redone at the end.
  opening: List<Step> = [:press(:down), :press(:right), :press(:backspace)]
  for step in opening + steps + [:redo, :change_village, :redo] {
    match step {
      :press(key) => tab.press(key.name)
      :tap_baker => tab.press_in("the Baker", "enter")
      :hint => tab.press("h")
      :redo => {
        tab.press("y")
        villages[here].shown = villages[here].last_drawn
      }
      :reload => tab.reload()
      :change_village => {
        here = 1 - here
        tab.click(links[here])
      }
    }

    shown = line(tab)
    edit expected = villages[here]
    if step is :press(_) | :tap_baker {
      if shown.size > expected.shown.size { expected.last_drawn = shown }
      expected.shown = shown
    }

    expect shown == expected.shown
    expect tab.is_disabled("Redo") == (expected.shown == expected.last_drawn)
  }
}
