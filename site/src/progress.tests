import test_tabs { css, open_blank_tab, open_tab, wait }
import ./helpers { FakeSpeaker, Key, has_tick, line, open_page, rumor, steer, title }
import ./prompts { spot_name }
import ./samples { edition_named }
import ./speaker { Speaker }
import ./tales
import ./trail { awkward_values }

with test_tabs

test "wins that an earlier visit saved still count, and aren't saved twice" {
  tab = open_page("/?village=tale-1", saved: [
    ("progress", `{"won":["tale-1","daily-2027-01-08","tale-3"]}`),
  ])
  expect tab.texts(css("nav .won")) == ["1", "3"]
  steer(tab, tales.all[0].directions)
  expect tab.texts(css(".journey .stamp")) == ["Scoop!"]
  expect tab.stored(:local, "progress") == `{"won":["tale-1","daily-2027-01-08","tale-3"]}`
}

test "whatever else is in the saved list, just its names are read as wins" (
  entries: List<json.Sample>,
  at: u8,
) {
  var written = entries.map(entry => entry.tree().json())
  awkward = awkward_values()
  written.insert(Int(at) % (written.size + 1), awkward[Int(at) % awkward.size])
  names = entries.filter_map(entry => if entry is :text(name) { Text(name) } else { none })
  expect readable_wins("\{\"won\":[{written.join(",")}]}").won == names
}

test "wins that can't be read as a list at all count as none" {
  text = each("", "nonsense", "null", `["tale-1"]`, `{"won":"tale-1"}`, `{"won":["tale-1","ta`)
  expect readable_wins(text).won.is_empty()
}

test "a title has a tick just when that village's win was saved" {
  won = ["tale-3", "daily-2027-01-08", "hamlet-3"]
  unwon = ["tale-1", "daily-2027-01-07", "village-20270108", "hamlet-30", "village-3"]
  tab = open_blank_tab()
  tab.store(:local, "progress", `{"won":["tale-3","daily-2027-01-08","hamlet-3"]}`)
  for id in won[..] + unwon {
    tab.visit("/?village={id}")
    expect has_tick(tab) == won.has(id)
  }
}

test "a won hamlet keeps its tick, and doesn't share it with another of the same name"
    with Speaker = FakeSpeaker {} {
  tab = open_tab("/?village=hamlet-3")
  steer(tab, "nneees")
  expect tab.texts(css(".journey .headline")) == ["Two kings carried four whales at the market"]
  tab.click("Start over")
  tab.reload()
  expect title(tab) == "The hamlet of Upper Earshot" and has_tick(tab)
  tab.visit("/?village=hamlet-59")
  expect title(tab) == "The hamlet of Upper Earshot" and not has_tick(tab)
  expect tab.is_disabled("Undo")
}

test "a win in every kind of village is remembered without its line" with Speaker = FakeSpeaker {} {
  set_time_limit(120s)
  id = each("tale-2", "daily-2027-01-07", "hamlet--1", "village-33", "town-0")
  solution = edition_named(id).puzzle().solution
  (tab, onlooker) = (open_tab("/?village={id}"), open_tab("/?village={id}"))
  for spot in solution.spots[1..] {
    expect not has_tick(tab)
    tab.press_in(spot_name(solution.village, spot), "enter")
  }

  expect has_tick(tab) and has_tick(onlooker)
  tab.press("r")
  tab.reload()
  expect has_tick(tab) and tab.is_disabled("Undo")
}

test "a misprint earns no tick" with Speaker = FakeSpeaker {} {
  tab = open_tab("/")
  steer(tab, "eee")
  expect tab.texts(css(".journey .stamp")) == ["Misprint"] and not has_tick(tab)
}

test "two tabs that are played side by side keep each other's wins" {
  (one, other) = (open_tab("/?village=tale-1"), open_tab("/?village=tale-2"))
  steer(one, "nessen")
  steer(other, "sseennes")
  steer(one, "e")
  steer(other, "s")
  for tab in [one, other] {
    tab.reload()
    expect tab.texts(css("nav .won")) == ["1", "2"]
  }
}

test "a half-drawn route is still there after a reload, and can be taken back" {
  tab = open_tab("/")
  steer(tab, "ness")
  tab.reload()
  expect rumor(tab) == "Four hares carried two vicars at the market"
  tab.press("backspace")
  expect rumor(tab) == "Two vicars carried four hares at the market"
}

test "the player's own winning comic can be read again, but doesn't open by itself" {
  tab = open_tab("/?village=tale-1")
  steer(tab, "sennese")
  wait(1s)
  tab.click("Next tale")
  tab.back()
  wait(2s)
  expect tab.texts(css(".journey .stamp")) == ["Scoop!"] and tab.count(css("dialog")) == 0
  tab.click("Read all about it")
  expect tab.texts(css("dialog .speaker b"))
    == ["The dull fact", "1. The Widow", "2. The Baker", "3. The Twins"]
}

type Interruption = reload | other_village | other_tab

test "whatever interrupts a game, the route is as the player left it"
    with Speaker = FakeSpeaker {} {
  tab = open_tab("/?village=tale-2")
  steer(tab, "se")
  tab.press(Key.all[each(0..Key.all.size)].name)
  as_left = line(tab)

  // This tale's well is at the same corner, so a route through it would fit the other.
  elsewhere = "/?village=tale-3"
  match Interruption.all[each(0..Interruption.all.size)] {
    :reload => tab.reload()
    :other_village => {
      tab.visit(elsewhere)
      steer(tab, "e")
      tab.back()
    }
    :other_tab => {
      steer(open_tab(elsewhere), "e")
      tab.reload()
    }
  }

  expect line(tab) == as_left
}

test "a saved route that was tampered with stops where it breaks the rules" {
  corners = [(0, 1), (0, 0), (1, 0), (1, 2), (2, 1), (3, 1)]
  tab = open_page("/", saved: [("route-tale-1", saved_text(corners))])
  expect rumor(tab) == "Two vicars carried four hares at the market"
  expect tab.count(css("nav .won")) == 0

  far_away = `[{"column":0,"row":1},{"column":-9223372036854775808,"row":1}]`
  tab.store(:local, "route-tale-1", each("[]", "nonsense", `[{},{}]`, far_away))
  tab.reload()
  expect tab.is_disabled("Undo")
}

fn saved_text(corners: [(Int, Int)]) -> Text {
  "[{corners.map(((column, row)) => "\{\"column\":{column},\"row\":{row}}").join(",")}]"
}

test "a saved line can be rubbed out and redone, even if its Redo is missing or damaged"
    with Speaker = FakeSpeaker {} {
  tab = open_blank_tab()
  tab.store(:local, "route-tale-1", saved_text([(0, 1), (0, 0), (1, 0)]))
  drawn: Text? = each(
    none,
    "nonsense",
    saved_text([(0, 1), (0, 0)]),
    saved_text([(0, 1), (1, 1), (1, 0), (2, 0)]),
    saved_text([(0, 1), (0, 0), (1, 0), (1, 2), (2, 1), (3, 1)]),
    saved_text([(0, 1), (0, 0), (1, 0), (Int.min_value(), 0)]),
  )
  tab.store(:local, "drawn-tale-1", drawn)
  tab.visit("/")
  two_lanes = line(tab)
  expect tab.is_disabled("Redo") and rumor(tab) == "Two vicars carried four hares at the market"
  tab.press("r")
  tab.reload()
  tab.press("y")
  expect line(tab) == two_lanes
}

test "a saved line is kept up to its first unreadable corner, and no further" {
  damaged = `[{"column":0,"row":0},{"column":0,"row":1},{"column":0},{"column":0,"row":2}]`
  tab = open_page("/?village=tale-3", saved: [("route-tale-3", damaged)])
  expect line(tab) == "A1 A2" and tab.is_disabled("Redo")
}

test "a saved Redo is kept up to its first unreadable corner" with Speaker = FakeSpeaker {} {
  damaged = `[{"column":0,"row":0},{"column":0,"row":1},{"column":0,"row":2},{"column":1}]`
  tab = open_page("/?village=tale-3", saved: [
    ("route-tale-3", saved_text([(0, 0), (0, 1)])),
    ("drawn-tale-3", damaged),
  ])
  expect line(tab) == "A1 A2"
  tab.click("Redo")
  expect line(tab) == "A1 A2 A3"
}

test "nothing is kept of a saved line or Redo that doesn't start at the well" {
  tab = open_page("/?village=tale-3", saved: [
    (each("route-tale-3", "drawn-tale-3"), saved_text([(2, 2), (0, 1), (0, 2)])),
  ])
  expect line(tab) == "A1" and tab.is_disabled("Redo")
}

test "two tabs in one village each have their own Redo, and the later move's is kept"
    with Speaker = FakeSpeaker {} {
  (one, other) = (open_tab("/"), open_tab("/"))
  steer(one, "ne")
  steer(other, "se")
  (first_line, second_line) = (line(one), line(other))
  for key in ["r", "y"] {
    one.press(key)
    other.press(key)
  }

  expect line(one) == first_line and line(other) == second_line
  one.press("r")
  other.reload()
  other.press("y")
  expect line(other) == first_line
}

test "Redo and the tick work when nothing can be saved" with Speaker = FakeSpeaker {} {
  tab = open_tab("/")
  tab.set_storage_full(true)
  steer(tab, "nessene")
  for key in ["r", "y"] { tab.press(key) }
  expect tab.texts(css(".journey .stamp")) == ["Scoop!"] and has_tick(tab)
}

type Step = press(Key) | tap_baker | hint | redo | reload | change_village
type Steps = List<Step> where it.size <= 12
data Lines { shown: Text, last_drawn: Text }

test "after any steps, Redo gives the line as it was last drawn in that village" (steps: Steps)
    with Speaker = FakeSpeaker {} {
  set_time_limit(120s)

  // These tales' wells are at the same corner, so a line through one would fit the other.
  links = [css("nav a", text: "2"), css("nav a", text: "3")]
  tab = open_tab("/?village=tale-2")
  var villages = List.filled(2, Lines { shown: line(tab), last_drawn: line(tab) }), here = 0

  // There's something to redo at the start, and both villages are redone at the end.
  opening: List<Step> = [:press(:down), :press(:right), :press(:backspace)]
  for step in opening + steps + [:redo, :change_village, :redo] {
    match step {
      :press(key) => tab.press(key.name)
      :tap_baker => tab.press_in("the Baker", "enter")
      :hint => tab.press("h")
      :redo => {
        tab.press("y")
        villages[here].shown = villages[here].last_drawn
      }
      :reload => tab.reload()
      :change_village => {
        here = 1 - here
        tab.click(links[here])
      }
    }

    shown = line(tab)
    edit expected = villages[here]
    if step is :press(_) | :tap_baker {
      if shown.size > expected.shown.size { expected.last_drawn = shown }
      expected.shown = shown
    }

    expect shown == expected.shown
    expect tab.is_disabled("Redo") == (expected.shown == expected.last_drawn)
  }
}
