import codec
import sha256
import ./generator { promised }
import ./model { doors_passed, winning_lines, wrong_orders }
import ./samples { edition_named }
import ./village { Spot }
import ./wording { sentence }

expect tales.all.size == tale_count

test "an edition's id reads back" (edition: Edition) {
  expect Edition.from_id(edition.id()) == edition
}

test "a damaged id names no edition" {
  id = each(
    "",
    "tale",
    "tale-0",
    "tale-11",
    "city-4",
    "town-",
    "daily-2027-02-30",
    "town-99999999999999999999",
  )
  expect Edition.from_id(id) is none
}

test "any day that a link can name has a village" {
  edition = edition_named(each("daily-0001-01-01", "daily-9999-12-31"))
  expect edition.puzzle().village().doorsteps.size == 6
}

// All that Random promises, as the plain model sees it.
pub fn expect_order_matters(edition: Edition, scale: Scale) {
  (gossips, fewest) = promised(scale)
  puzzle = edition.puzzle()
  expect edition is :random(size, _) and size == scale
  expect puzzle.village().doorsteps.size == gossips

  visits = winning_lines(puzzle).map(line => doors_passed(puzzle, line).size)
  expect visits.min() is some(least) and fewest <= least < gossips
  expect not wrong_orders(puzzle).is_empty()
}

test "with any luck, a random village can be won, and the wrong order misprints" (
  scale: Scale,
  luck: Int,
) {
  set_time_limit(120s)
  expect_order_matters(random_edition(scale, luck), scale)
}

test "random villages don't repeat, and have every kind of villager" {
  set_time_limit(120s)
  scale = Scale.all[each(0..Scale.all.size)]
  villages = List.filled_by(100, luck => random_edition(scale, luck).puzzle().solution.village)
  expect Set.of(villages.map(it => it.doorsteps.map((spot, who) => (spot, who)))).size >= 98
  expect Set.of(villages.flat_map(it => it.doorsteps.values())).size == 13
}

// All that a player is given by this link. The plan is drawn as in tales.stet.
fn shown(id: Str) -> Text {
  edition = edition_named(id)
  puzzle = edition.puzzle()
  village = puzzle.village()

  var cast = List<Text>(), plan = List<Text>()
  for row in 0..village.rows {
    var corners = "", below = ""
    for column in 0..village.columns {
      spot = Spot { column, row }
      if village.doorsteps.get(spot) is some(villager) {
        cast.push(villager.name)
        corners.add("{cast.size}")
      }

      if spot == village.well { corners.add("W") }
      if spot == village.last_door { corners.add("X") }
      if village.is_plain_corner(spot) { corners.add("+") }
      corners.add(if village.has_lane(spot, spot.toward(:east)) { "-" } else { " " })
      below.add(if village.has_lane(spot, spot.toward(:south)) { "| " } else { "  " })
    }

    plan.push(corners.trim_end())
    if not below.is_blank() { plan.push(below.trim_end()) }
  }

  words: List<Text> = [
    edition.title(),
    sentence(puzzle.fact),
    sentence(puzzle.headline),
    cast.join(", "),
  ]
  (words + plan).join("\n")
}

fn fingerprint(ids: [Text]) -> Text {
  codec.hex(sha256.sha256(ids.map(id => shown(id)).join("\n")))[..16]
}

// These seeds are spread over the million that the Random menu chooses from.
fn random_links(scale: Str) -> List<Text> { List.filled_by(100, i => "{scale}-{i * 10_101}") }

fn daily_links() -> List<Text> {
  first = Date.parse("2027-01-08") else panic("not a date")
  List.filled_by(365, i => "daily-{first.plus_days(i) else panic("not a date")}")
}

// A link holds only a seed, so the answers in the tests below are promises to whoever has
// shared one. If they fail, mend the code and not the answers: a new way of making villages needs
// a new kind of link.
test "a link gives the puzzle that it gave when it was shared" {
  expect shown("daily-2027-01-08") == """
    The Daily Rumor, 2027-01-08
    One hog missed three hares by the pond
    Two bears in top hats hatched six geese by the pond
    postman, matchmaker, hatter, hermit, twins, baker
    +-1-+-2-3
    | | | | |
    W-+-+-+-4
    | | | | |
    +-+-5-+-+
    |       |
    +-+-+-6-X
    """
  expect shown("hamlet-0") == """
    The hamlet of Much Muttering
    Two mayors carried three hogs by the pond
    Three bears carried three mayors by the pond
    widow, postman, matchmaker, twins
    W-+-+-1
    | | | |
    2-+-+-X
    | | | |
    3-4-+-+
    """
  expect shown("village-424242") == """
    The village of Much Blather
    Two mayors watched three foxes behind the barn
    Three mayors in top hats hatched two tipsy hogs behind the barn
    twins, hatter, baker, landlady, teacher, hermit
    1-+-+ +-+
    | | | | |
    2-+-+-+-+
    | | |   |
    W +-+-+-3
    | | |   |
    4-+-5-6-X
    """
  expect shown("town-999999") == """
    The town of Much Whisper
    One farmer missed four snails at the market
    Nine mega-whales kissed two farmers at sea
    sailor, widow, teacher, poet, twins, hermit, baker, postman
    W-+-1-+-2
    | | | | |
    +-+-3-4-+
    | | | |
    +-+ 5-6-X
    | | | | |
    +-+-7-8-+
    """
}

test "a hundred random villages of each size are as they were" {
  expect fingerprint(random_links("hamlet")) == "80b3eb3531e5dd33"
  expect fingerprint(random_links("village")) == "e7a1b794c8d503c1"
  expect fingerprint(random_links("town")) == "e9049bf2cba0aa29"
}

test "a year of daily villages are as they were" {
  expect fingerprint(daily_links()) == "ba598f77498e9d35"
}

test "the ten tales are as they were" {
  expect fingerprint(List.filled_by(10, i => "tale-{i + 1}")) == "fb4a90a7d2b6f5e0"
}
