import codec
import sha256
import ./edition { every_tale }
import ./model { every_story }
import ./samples { edition_named }

const third_tale = Challenge(Edition.tale(3))

test "a dare has its own name, title and link" {
  dare = third_tale.dared("six-frogs-carried-three-mayors-by-the-pond") else panic("it's garbled")
  expect sentence(dare.puzzle.headline) == "Six frogs carried three mayors by the pond"
  expect dare.id() == "dare-tale-3/six-frogs-carried-three-mayors-by-the-pond"
  expect dare.title() == "A dare · No. 3: The Second Post"
  expect link_text(dare, dare.puzzle.headline)
    == "/?village=tale-3&dare=six-frogs-carried-three-mayors-by-the-pond"
  expect link_text(dare, third_tale.puzzle.headline) == "/?village=tale-3"
}

test "a dare of the village's own headline is just the village's puzzle" {
  own = third_tale.dared("eight-frogs-carried-two-mayors-by-the-pond") else panic("it's garbled")
  expect own.id() == "tale-3" and own.title() == "No. 3: The Second Post"
}

test "junk is no dare" (junk: Text) { expect third_tale.dared(junk) is none }

fn link_text(challenge: Challenge, story: Story) -> Text {
  if challenge.link_for(story) is some(link) { "{link}" } else { "no link" }
}

fn expect_links_read_back(edition: Edition) {
  own = Challenge(edition)
  stories = every_story(own.puzzle).keys().filter(story => story != own.puzzle.fact)

  var ids = Set<Text>()
  for story in stories {
    link = link_text(own, story)
    (start, words) = link.cut_text("&dare=")
    opened = if words is some(dare) { own.dared(dare) else panic("it's garbled") } else { own }
    expect start == "{edition.link()}" and opened.puzzle.headline == story
    expect opened.puzzle.fact == own.puzzle.fact and opened.puzzle.village() == own.puzzle.village()
    expect link_text(opened, story) == link
    ids.add(opened.id())
  }

  expect ids.size == stories.size
}

test "every story of every tale has a link that wants just that story" {
  set_time_limit(120s)
  for tale in every_tale() { expect_links_read_back(tale) }
}

test "so does every story of a daily or a random village" {
  set_time_limit(120s)
  id = each("daily-2027-01-08", "hamlet-3", "hamlet--1", "village-33", "town-77", "town-999999")
  expect_links_read_back(edition_named(id))
}

// As in edition.tests, this answer is a promise to whoever has shared one of these links.
test "the dares' links are as they were" {
  set_time_limit(120s)
  var links = List<Text>()
  for edition in every_tale() + List.filled_by(30, seed => Edition.random(:town, seed)) {
    own = Challenge(edition)
    for story, _ in every_story(own.puzzle) { links.push(link_text(own, story)) }
  }

  expect codec.hex(sha256.sha256(links.sorted().join("\n")))[..16] == "da6bda26ac4f3cbc"
}
