// A village keeps its line from one visit to the next.
import test_tabs { css, open_tab, wait }
import ./helpers { FakeSpeaker, Key, line, rumor, steer, walk }
import ./speaker { Speaker }
import ./tales

with test_tabs

test "a half-drawn route is still there after a reload, and can be taken back" {
  tab = open_tab("/")
  steer(tab, "ness")
  tab.reload()
  expect rumor(tab) == "Four hares carried two vicars at the market"
  tab.press("backspace")
  expect rumor(tab) == "Two vicars carried four hares at the market"
}

test "a half-drawn route waits in its own village, and doesn't follow the player to another" {
  tab = open_tab("/")
  walk(tab, ["the Baker", "No. 4: Rhyme and Reason"])
  expect rumor(tab) == "One farmer carried two hares behind the barn" and tab.is_disabled("Undo")
  expect tab.texts(css("nav [aria-current]")) == ["4"]
  tab.back()
  expect rumor(tab) == "Two vicars carried four hares at the market"
}

test "the player's own winning comic can be read again, but doesn't open by itself" {
  tab = open_tab("/?village=tale-1")
  steer(tab, "sennese")
  wait(1s)
  tab.click("Next tale")
  tab.back()
  wait(2s)
  expect tab.texts(css(".journey .stamp")) == ["Scoop!"] and tab.count(css("dialog")) == 0
  tab.click("Read all about it")
  expect tab.texts(css("dialog .speaker b"))
    == ["The dull fact", "1. The Widow", "2. The Baker", "3. The Twins"]
}

type Interruption = reload | other_village | other_tab

test "whatever interrupts a game, the route is as the player left it"
    with Speaker = FakeSpeaker {} {
  tab = open_tab("/?village=tale-2")
  steer(tab, "se")
  tab.press(Key.all[each(0..Key.all.size)].name)
  as_left = line(tab)

  // This tale's well is at the same corner, so a route through it would fit the other.
  elsewhere = "/?village=tale-3"
  match Interruption.all[each(0..Interruption.all.size)] {
    :reload => tab.reload()
    :other_village => {
      tab.visit(elsewhere)
      steer(tab, "e")
      tab.back()
    }
    :other_tab => {
      steer(open_tab(elsewhere), "e")
      tab.reload()
    }
  }

  expect line(tab) == as_left
}

test "the game goes on when nothing can be saved" {
  tab = open_tab("/")
  expect tab.count(css(".unsaved")) == 0
  tab.set_storage_full(true)
  steer(tab, tales.all[0].directions)
  expect tab.texts(css(".unsaved")) == ["This browser can't save your route."]
  wait(1s)
  expect tab.is_visible("Stop the presses!")
}
