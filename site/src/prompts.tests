import ./puzzle { hamlet }
import ./story { animals, people }
import ./villagers { Villager }

test "a word too many is named, since the headline has no red word to show it" {
  headline = Story(animals(2, :ox), :kissed, people(1, :king), :sea)
  expect compare(Villager.landlady.retell(headline), headline).words(Route(hamlet))
    == "So close! But the rumor has picked up an extra “tipsy.”"
}
