// A story is kept as its parts, so that a villager can change one and leave the rest alone.
// wording.stet turns it into a sentence.

// These go from the smallest to the biggest.
pub table Species | plural: Str {
  snail           | "snails"
  frog            | "frogs"
  hare            | "hares"
  goose           | "geese"
  fox             | "foxes"
  hog             | "hogs"
  bear            | "bears"
  moose           | "moose"
  ox              | "oxen"
  whale           | "whales"
}

// These go from the humblest to the grandest.
pub type Rank = farmer | vicar | mayor | king

// These go from the coldest to the fondest.
pub type Deed =
  | pickled
  | mugged
  | missed
  | watched
  | carried
  | tickled
  | hatched
  | hugged
  | kissed
  | married

pub table Place | phrase: Str {
  pond          | "by the pond"
  barn          | "behind the barn"
  market        | "at the market"
  sea           | "at sea"
  moon          | "on the moon"
}

pub type Count = Int where it >= 1
pub type Megas = Int where it >= 0

// `megas` counts each "mega-" before its name. Any mega-animal outgrows any plain one, so there's
// always a bigger animal, even than a whale.
pub data Animal { species: Species, megas: Megas = 0 }

pub type Creature = animal(Animal) | person(Rank)

// One side of a story, such as "two tipsy geese in top hats".
pub data Party { count: Count, creature: Creature, is_tipsy: Bool = false, has_hats: Bool = false }

// The doers did the deed to the others.
pub data Story { doers: Party, deed: Deed, others: Party, place: Place }

pub fn animals(count: Count, species: Species) -> Party {
  Party { count, creature: :animal(Animal { species }) }
}

pub fn people(count: Count, rank: Rank) -> Party { Party { count, creature: :person(rank) } }

pub fn Story.new(doers: Party, deed: Deed, others: Party, place: Place) -> Story {
  Story { doers, deed, others, place }
}
