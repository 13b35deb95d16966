import ./story { Animal, Deed, Place, Rank, Species, animals, people }

const fact = Story(people(1, :vicar), :watched, animals(2, :goose), :pond)

expect sentence(fact) == "One vicar watched two geese by the pond"

test "every trimming has its place in the sentence" {
  whale = Creature.animal(Animal { species: :whale, megas: 2 })
  doers = Party { count: 21, creature: whale, is_tipsy: true, has_hats: true }
  others = Party { ..people(1, :king), has_hats: true }
  expect sentence(Story(doers, :married, others, :moon))
    == "21 tipsy mega-mega-whales in top hats married one king in a top hat on the moon"
}

// If two of these were swapped, the baker would seem to get his sums wrong.
test "every number has its own name" {
  expect List.filled_by(22, i => number_name(i + 1)).join(" ")
    == "one two three four five six seven eight nine ten eleven twelve thirteen fourteen fifteen "
      + "sixteen seventeen eighteen nineteen twenty 21 22"
}

test "every creature has its own plural" {
  expect Species.all.map(species => noun(:animal(Animal { species }), 2)).join(" ")
    == "snails frogs hares geese foxes hogs bears moose oxen whales"
  expect Rank.all.map(rank => noun(:person(rank), 2)).join(" ") == "farmers vicars mayors kings"
}

test "a hat or a drink is marked only if the other story lacks it" {
  merry = Story { ..fact, doers: Party { ..fact.doers, is_tipsy: true, has_hats: true } }
  marked = phrases(merry, fact).filter(phrase => phrase.differs).map(phrase => phrase.text)
  expect marked == ["tipsy", "in a top hat"]
  expect not phrases(merry, merry).any(phrase => phrase.differs)
}

test "only the parts that differ are marked" {
  wild = Story(people(20, :vicar), :watched, Party { ..animals(2, :ox), is_tipsy: true }, :sea)
  marked = phrases(wild, fact).filter(phrase => phrase.differs).map(phrase => phrase.text)
  expect marked == ["Twenty", "tipsy", "oxen", "at sea"]
}

// A win compares stories, but a player compares words, so the two must never disagree.
test "different stories never read the same" {
  var creatures = Rank.all.map(rank => Creature.person(rank))
  for species in Species.all {
    for megas in 0..3 { creatures.push(:animal(Animal { species, megas })) }
  }

  var stories = Set<Story>()
  for creature in creatures {
    for count in 1..=22 {
      for trim in 0..4 {
        party = Party { count, creature, is_tipsy: trim % 2 == 1, has_hats: trim >= 2 }
        stories.add(Story { ..fact, doers: party })
        stories.add(Story { ..fact, others: party })
      }
    }
  }

  for deed in Deed.all {
    for place in Place.all { stories.add(Story { ..fact, deed, place }) }
  }

  var sentences = Set<Text>()
  for story in stories { sentences.add(sentence(story)) }
  expect sentences.size == stories.size
}
