// A doorstep's stated change is what the page says of it, so every word of that is read back here.
// Check a new word against habits.stet, which is what the villager is proved to do.
import test_tabs { BrowserTab, css, open_tab }
import ./helpers { FakeSpeaker, rumor, steer }
import ./speaker { Speaker }
import ./story { animals, people }
import ./tales
import ./wording { sentence }

with test_tabs

table stated(villager: Villager) -> (Str, Str, Str) {
  :baker      => ("Baker", "numbers ×2", "Doubles every number.")
  :widow      => ("Widow", "who ⇄ whom", "Swaps who did what to whom.")
  :twins      => ("Twins", "animals grow", "Turn any animal into the next bigger one.")
  :postman    => ("Postman", "1st number +1", "Adds one to the first number.")
  :poet       => ("Poet", "animals rhyme", "Turns any animal into the one it rhymes with.")
  :hatter     => ("Hatter", "hats on 1st", "Puts top hats on whoever is named first.")
  :hermit     => ("Hermit", "deed misheard", "Mishears the first letter of the deed.")
  :matchmaker => ("Matchmaker", "fonder deed", "Makes the deed one step fonder, up to marriage.")
  :butler     => ("Butler", "people rise", "Promotes any person one rank, up to king.")
  :landlady   => ("Landlady", "2nd is tipsy", "Swears whoever is named second was tipsy.")
  :teacher    => ("Teacher", "numbers swap", "Swaps the two numbers.")
  :sailor     => ("Sailor", "at sea", "Says it happened at sea.")
  :stargazer  => ("Stargazer", "on the moon", "Says it happened on the moon.")
}

table listed_words(villager: Villager) -> Str {
  :twins      => "snail → frog → hare → goose → fox → hog → bear → moose → ox → whale → mega-whale"
  :poet       => "snail ⇄ whale, frog ⇄ hog, hare ⇄ bear, goose ⇄ moose, fox ⇄ ox"
  :hermit     => "pickled ⇄ tickled, mugged ⇄ hugged, missed ⇄ kissed, watched ⇄ hatched, carried ⇄ married"
  :matchmaker => "pickled → mugged → missed → watched → carried → tickled → hatched → hugged → kissed → married"
  :butler     => "farmer → vicar → mayor → king"
  else        => ""
}

fn visit(villager: Villager) -> BrowserTab {
  index = tales.all.find_where(tale => tale.cast.has(villager)) else panic("no tale has them")
  open_tab("/?village=tale-{index + 1}")
}

test "every villager's card and sign state their habit" {
  villager = Villager.all[each(0..Villager.all.size)]
  (name, sign, habit) = stated(villager)
  tab = visit(villager)
  expect tab.texts(css(".cast li")).filter(card => card.starts_with("The {name} "))
    == ["The {name} {habit} {listed_words(villager)}".trim()]

  house = tab.texts(css(".house-name")).find(name) else panic("they have no house")
  expect tab.texts(css(".house-sign"))[house] == sign
}

// Only the Poet's and the Hermit's lists have commas. Each is in a box with the pair before it, and
// that box is one line high, so no line can begin with it.
test "on a phone, a comma stays with the word before it" {
  tab = open_tab("/?village=tale-10")
  for width in [320, 360, 390] {
    tab.resize(width, 740)
    chains = tab.texts(css(".chain"))
    boxes = tab.bounding_boxes(css(".chain"))
    listed = [Villager.twins, :poet, :hermit, :butler].map(it => "{listed_words(it)}")
    expect tab.texts(css(".crib")) == listed and chains.join(" ") == listed.join(" ")
    expect chains.count(chain => chain.ends_with(",")) == 8 and boxes.size == chains.size

    // A line is 17.5 pixels high.
    for i, chain in chains {
      if chain.has(',') { expect 17.0 < boxes[i].height < 20.0 }
    }
  }
}

// A story that has this word in it just once.
fn story_about(word: Str) -> Story {
  (vicar, goose) = (people(1, :vicar), animals(1, :goose))
  if Species.from_name(word) is some(species) {
    return Story(animals(1, species), :missed, vicar, :sea)
  }

  if Rank.from_name(word) is some(rank) { return Story(people(1, rank), :missed, goose, :sea) }
  Story(vicar, Deed.from_name(word) else panic("no story has this word"), goose, :sea)
}

fn turns(villager: Villager, from: Str, to: Str) -> Bool {
  heard = story_about(from)
  sentence(villager.retell(heard)) == sentence(heard).replace(from, to)
}

test "every arrow on a card points the way that the word changes" {
  for villager in Villager.all {
    words = listed_words(villager).replace(",", "").words().list()
    for i, word in words {
      if word is "→" | "⇄" { expect turns(villager, words[i - 1], words[i + 1]) }
      if word == "⇄" { expect turns(villager, words[i + 1], words[i - 1]) }
    }
  }
}

test "the cards mark the story's person, animal and deed" {
  expect open_tab("/?village=tale-7").texts(css(".crib mark")) == ["hog", "missed", "mayor"]
}

test "a mega-whale is marked as one" {
  tab = open_tab("/?village=tale-9")
  steer(tab, tales.all[8].directions)
  expect tab.texts(css(".crib mark")) == ["mega-whale", "tickled", "tickled"]
}

fn plural(word: Str) -> Text { Species.from_name(word)?.plural else "{word}s" }

test "at every step of every tale, the cards mark just the words that the rumor has"
    with Speaker = FakeSpeaker {} {
  index = each(0..tales.all.size)
  tab = open_tab("/?village=tale-{index + 1}")
  listed = tab.texts(css(".crib")).join(" ").replace(",", "")
  words = listed.split(' ').list()
  for direction in tales.all[index].directions.chars {
    steer(tab, "{direction}")
    said = rumor(tab)
    in_rumor = words.filter(word => said.contains(" {word} ") or said.contains(" {plural(word)} "))
    expect tab.texts(css(".crib mark")).join(" ") == in_rumor.join(" ")
  }
}
