import ./story { animals, people }
import ./wording { sentence }

const fact = Story(people(1, :vicar), :watched, animals(3, :goose), :pond)

table retold(villager: Villager) -> Str {
  :baker      => "Two vicars watched six geese by the pond"
  :widow      => "Three geese watched one vicar by the pond"
  :twins      => "One vicar watched three foxes by the pond"
  :postman    => "Two vicars watched three geese by the pond"
  :poet       => "One vicar watched three moose by the pond"
  :hatter     => "One vicar in a top hat watched three geese by the pond"
  :hermit     => "One vicar hatched three geese by the pond"
  :matchmaker => "One vicar carried three geese by the pond"
  :butler     => "One mayor watched three geese by the pond"
  :landlady   => "One vicar watched three tipsy geese by the pond"
  :teacher    => "Three vicars watched one goose by the pond"
  :sailor     => "One vicar watched three geese at sea"
  :stargazer  => "One vicar watched three geese on the moon"
}

test "each villager does what their card says" {
  for villager in Villager.all { expect sentence(villager.retell(fact)) == retold(villager) }
}

test "the twins find something bigger even than a whale" {
  heard = Story(animals(1, :whale), :missed, animals(2, :snail), :sea)
  told = Villager.twins.retell(heard)
  expect sentence(told) == "One mega-whale missed two frogs at sea"
  expect sentence(Villager.poet.retell(told)) == "One mega-snail missed two hogs at sea"
}

test "the butler stops at king, and the matchmaker at marriage" {
  heard = Story(people(1, :king), :married, people(2, :mayor), :sea)
  expect sentence(Villager.butler.retell(heard)) == "One king married two kings at sea"
  expect Villager.matchmaker.retell(heard) == heard
}

test "the poet's pairs rhyme" {
  expect Species.all[..5].map(species => "{species.name} {rhyme(species).name}")
    == ["snail whale", "frog hog", "hare bear", "goose moose", "fox ox"]
}

test "the hermit gets just the first letter wrong" {
  for deed in Deed.all {
    expect misheard(deed).name[0] != deed.name[0] and misheard(deed).name[1..] == deed.name[1..]
  }
}
