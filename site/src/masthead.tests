import clock { FakeClock, FakeRandom }
import test_tabs { BrowserTab, css, open_tab, role, wait }
import ./helpers {
  FakeSpeaker, desktop, expect_random_village, has_tick, line, open_page, rumor, steer, title, walk,
}
import ./prompts { spot_name }
import ./speaker { Speaker }

with test_tabs

test "a win is ticked off, and the next visit opens at the next tale" {
  tab = open_tab("/")
  walk(tab, ["the Twins", "the Gazette"])
  expect tab.count(css("nav .won")) == 0
  walk(tab, ["Start over", "the Baker", "the Widow", "the Twins", "the Gazette"])
  expect tab.texts(css("nav .won")) == ["1"] and title(tab) == "No. 1: Pass It On"
  tab.reload()
  expect tab.texts(css("nav .won")) == ["1"] and title(tab) == "No. 2: Don't Tell the Widow"
}

test "with all ten tales won, the page opens at the first" {
  ids = List.filled_by(10, i => "\"tale-{i + 1}\"")
  tab = open_page("/", window: desktop, saved: [("progress", "\{\"won\":[{ids.join(",")}]}")])
  expect tab.count(css("nav .won")) == 10 and title(tab) == "No. 1: Pass It On"
}

test "a random village's address gives a friend the same puzzle" {
  tab = open_tab("/")
  walk(tab, ["Random", "A town of 8 gossips"])
  expect tab.count(css(".cast li")) == 8
  friend = open_tab(tab.address(), browser: "friend")
  expect friend.texts(css(".game")) == tab.texts(css(".game"))
}

// edition.tests pins these in native code, but players run the page's JavaScript.
test "a shared link opens its own puzzle in the browser, however large its seed" {
  (id, headline) = each(
    ("daily-2027-01-08", "Two bears in top hats hatched six geese by the pond"),
    ("hamlet-0", "Three bears carried three mayors by the pond"),
    ("village-424242", "Three mayors in top hats hatched two tipsy hogs behind the barn"),
    ("town-999999", "Nine mega-whales kissed two farmers at sea"),
    ("town-9223372036854775807", "Four tipsy hares kissed one mayor at sea"),
    ("hamlet--9223372036854775808", "Four frogs carried one vicar at sea"),
  )
  expect open_tab("/?village={id}").texts(css(".wanted .headline")) == [headline]
}

// A test's clock starts just after 09:00 UTC on 2027-03-01.
test "the daily village is the one for the player's own date" {
  (zone, date) = each(("Europe/London", "2027-03-01"), ("Pacific/Honolulu", "2027-02-28"))
  tab = open_page("/", zone: zone)
  tab.click("Daily")
  expect tab.address() == "/?village=daily-{date}"
}

test "the daily village changes overnight, even in a tab that stayed open" {
  tab = open_tab("/")
  tab.click("Daily")
  yesterday = tab.texts(css(".wanted .headline"))
  wait(24h)
  tab.click("Daily")
  expect title(tab).starts_with("The Daily Rumor")
  expect tab.texts(css(".wanted .headline")) != yesterday
}

// This is 23:50 UTC on 2027-01-08.
const late_evening_ms = 1_799_452_200_000

// Whether the Daily button shows a tick, which a screen reader has to agree with.
fn daily_has_tick(tab: BrowserTab) -> Bool {
  is_drawn = tab.count(css(".daily.won")) == 1
  expect tab.name_of(css(".daily")) == (if is_drawn { "Daily (won)" } else { "Daily" })
  is_drawn
}

test "today's win ticks the Daily button until midnight, and the village's title for good"
    with Speaker = FakeSpeaker {}, Clock = FakeClock { ms: late_evening_ms } {
  tab = open_page("/", zone: "Europe/London")
  tab.click("Daily")
  expect not has_tick(tab) and not daily_has_tick(tab)
  steer(tab, "eeneesswwwwseeee")
  expect tab.texts(css(".journey .headline"))
    == ["Two bears in top hats hatched six geese by the pond"]
  expect has_tick(tab) and daily_has_tick(tab)
  tab.click("Start over")
  tab.reload()
  wait(9m)
  expect has_tick(tab) and daily_has_tick(tab)
  wait(2m)
  expect has_tick(tab) and not daily_has_tick(tab)
}

test "a win in yesterday's village doesn't tick the Daily button"
    with Speaker = FakeSpeaker {}, Clock = FakeClock { ms: late_evening_ms } {
  tab = open_page("/?village=daily-2027-01-07", zone: "Europe/London")
  steer(tab, "eswseseenenn")
  expect tab.texts(css(".journey .headline")) == ["Eleven geese watched four mayors at sea"]
  expect has_tick(tab) and not daily_has_tick(tab)
}

test "the Daily button's tick follows the player's own date, even in a hidden tab"
    with Clock = FakeClock { ms: late_evening_ms } {
  (zone, date, later_date) = each(
    ("Europe/London", "2027-01-08", "2027-01-09"),
    ("Pacific/Honolulu", "2027-01-08", "2027-01-08"),
    ("Asia/Tokyo", "2027-01-09", "2027-01-09"),
  )
  won = each("2027-01-08", "2027-01-09")
  tab = open_page("/", zone: zone)
  tab.store(:local, "progress", "\{\"won\":[\"daily-{won}\"]}")
  expect daily_has_tick(tab) == (won == date)
  tab.hide()
  wait(11m)
  tab.show()
  expect daily_has_tick(tab) == (won == later_date)
}

test "the keys don't play while a menu has them" {
  tab = open_tab("/")
  tab.click("Random")
  tab.press(each("up", "down", "right", "h"))
  expect tab.is_disabled("Undo") and tab.count(css(".hint-lane")) == 0
}

test "the keys still play after a second click on Daily" {
  tab = open_tab("/")
  walk(tab, ["Daily", "Daily"])
  tab.press("h")
  expect tab.count(css(".hint-lane")) == 1
}

test "the keys play wherever Tab takes the focus" {
  tab = open_tab("/")

  var has_reached_menu = false
  for _ in 0..25 {
    tab.press("tab")
    if tab.is_focused("Random") { has_reached_menu = true }
    tab.press("right")
    expect tab.is_enabled("Undo")
    tab.press("backspace")
    expect tab.is_disabled("Undo")
  }

  // The focus starts just after the menu, so this has been all the way round.
  expect has_reached_menu
}

test "a garbled link says so, and still gives a game" {
  tab = open_tab("/?village=tale-99")
  expect tab.has_text(role(:alert), "garbled") and title(tab) == "No. 1: Pass It On"
  tab.click("No. 3: The Second Post")
  expect tab.count(css(".alert")) == 0
  tab.press("right")
  expect rumor(tab) == "Two mayors carried six frogs by the pond"
}

test "/index.html opens the first tale, or the village that it names" {
  expect title(open_tab("/index.html")) == "No. 1: Pass It On"
  tab = open_tab("/index.html?village=tale-3")
  expect title(tab) == "No. 3: The Second Post"
  expect tab.texts(css(".wanted .headline")) == ["Eight frogs carried two mayors by the pond"]
}

// The screen's first line is its address.
fn shown(tab: BrowserTab) -> Text { tab.screen().lines()[1..].join("\n") }

// A host sends the page for both of these paths.
test "whatever the query, /index.html shows and plays the same game as /"
    with Speaker = FakeSpeaker {} {
  query = each("", "?from=a-friend", "?village=daily-2027-01-08", "?village=hamlet-3", "?village=x")
  tabs = [open_tab("/{query}"), open_tab("/index.html{query}", browser: "friend")]
  expect shown(tabs[1]) == shown(tabs[0]) and tabs[1].title() == tabs[0].title()
  for tab in tabs {
    steer(tab, "ne")
    tab.click("No. 4: Rhyme and Reason")
    expect title(tab) == "No. 4: Rhyme and Reason"
    tab.back()
    expect tab.is_enabled("Undo")
  }

  expect shown(tabs[1]) == shown(tabs[0])
}

fn map_of(tab: BrowserTab) -> (Text?, Text, List<Text>) {
  (tab.attribute(css(".lane"), "d"), line(tab), tab.texts(css(".house")))
}

// Each of these tabs draws the same random numbers.
fn open_seeded_tab(address: Str, browser: Str) -> BrowserTab {
  with Random = FakeRandom() { open_tab(address, browser: browser) }
}

// The names repeat every 56 seeds. A doorstep's mutter would use up random numbers, so this finds a
// village whose first lane can lead to a plain corner, and names that corner.
fn find_namesake(scale: Scale, seed: Int) -> (Edition, Text) {
  namesake = Edition.random(scale, seed + 56)
  village = namesake.puzzle().village()
  quiet = village.neighbors(village.well).first_where(spot => village.is_plain_corner(spot))
  corner = quiet else return find_namesake(scale, seed + 56)
  (namesake, spot_name(village, corner))
}

test "a line doesn't follow Random to another village of the same name"
    with Speaker = FakeSpeaker {} {
  set_time_limit(120s)
  scale = Scale.all[each(0..Scale.all.size)]
  menu_choice = "A {scale.name} of {scale.houses} gossips"
  scout = open_seeded_tab("/", "scout")
  walk(scout, ["Random", menu_choice])
  seed = scout.address().cut('-').1?.to_int() else panic("the address has no seed")

  (namesake, corner) = find_namesake(scale, seed)
  tab = open_seeded_tab("{namesake.link()}", "player")
  tab.press_in(corner, "enter")
  expect tab.is_enabled("Undo") and title(tab) == title(scout)
  first_map = map_of(tab)

  walk(tab, ["Random", menu_choice])
  expect tab.address() == scout.address()
  expect tab.is_disabled("Undo") and tab.is_disabled("Redo")
  expect map_of(tab) == map_of(scout)
  tab.back()
  expect map_of(tab) == first_map
}

test "thirty times running, Random gives a fresh village where the order matters" {
  set_time_limit(120s)
  (choice, scale) = each(
    ("A hamlet of 4 gossips", Scale.hamlet),
    ("A village of 6 gossips", Scale.village),
    ("A town of 8 gossips", Scale.town),
  )
  tab = open_tab("/")

  var puzzles = Set<List<Text>>()
  for _ in 0..30 {
    walk(tab, ["Random", choice])
    expect_random_village(tab, scale)
    puzzles.add(tab.texts(css(".wanted .headline, .latest .speech, .house")))
  }

  expect puzzles.size >= 28
}
