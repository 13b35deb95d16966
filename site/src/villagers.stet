// The villagers, and what each of them does to a story.
import ./habits
import ./story { Animal, Count, Creature, Deed, Party, Rank, Species, Story }

// `habit` is the rule as the page states it, and `sign` is its short form for the map.
pub table Villager | title: Str   | sign: Str       | habit: Str {
  baker            | "Baker"      | "numbers ×2"    | "Doubles every number."
  widow            | "Widow"      | "who ⇄ whom"    | "Swaps who did what to whom."
  twins            | "Twins"      | "animals grow"  | "Turn any animal into the next bigger one."
  postman          | "Postman"    | "1st number +1" | "Adds one to the first number."
  poet             | "Poet"       | "animals rhyme" | "Turns any animal into the one it rhymes with."
  hatter           | "Hatter"     | "hats on 1st"   | "Puts top hats on whoever is named first."
  hermit           | "Hermit"     | "deed misheard" | "Mishears the first letter of the deed."
  matchmaker       | "Matchmaker" | "fonder deed"   | "Makes the deed one step fonder, up to marriage."
  butler           | "Butler"     | "people rise"   | "Promotes any person one rank, up to king."
  landlady         | "Landlady"   | "2nd is tipsy"  | "Swears whoever is named second was tipsy."
  teacher          | "Teacher"    | "numbers swap"  | "Swaps the two numbers."
  sailor           | "Sailor"     | "at sea"        | "Says it happened at sea."
  stargazer        | "Stargazer"  | "on the moon"   | "Says it happened on the moon."
}

// habits.stet says what the first two claims mean.
pub fn Villager.retell(self, heard: Story) -> Story {
  claim habits.makes_stated_change(self, heard, result)
  claim habits.leaves_the_rest_alone(self, heard, result)

  // Whatever is misheard, nobody goes missing, sobers up or loses a hat.
  claim result.doers.count + result.others.count >= heard.doers.count + heard.others.count
  claim if heard.doers.is_tipsy or heard.others.is_tipsy {
    result.doers.is_tipsy or result.others.is_tipsy
  }

  claim if heard.doers.has_hats or heard.others.has_hats {
    result.doers.has_hats or result.others.has_hats
  }

  var doers = heard.doers, deed = heard.deed, others = heard.others, place = heard.place
  match self {
    :baker => {
      doers.count *= 2
      others.count *= 2
    }
    :widow => {
      doers = heard.others
      others = heard.doers
    }
    :twins => {
      doers.creature = enlarged(doers.creature)
      others.creature = enlarged(others.creature)
    }
    :poet => {
      doers.creature = rhymed(doers.creature)
      others.creature = rhymed(others.creature)
    }
    :butler => {
      doers.creature = promoted(doers.creature)
      others.creature = promoted(others.creature)
    }
    :teacher => {
      doers.count = heard.others.count
      others.count = heard.doers.count
    }
    :postman => doers.count += 1
    :hatter => doers.has_hats = true
    :landlady => others.is_tipsy = true
    :hermit => deed = misheard(deed)
    :matchmaker => deed = Deed.all.get(Int(deed) + 1) else :married
    :sailor => place = :sea
    :stargazer => place = :moon
  }

  Story { doers, deed, others, place }
}

fn enlarged(creature: Creature) -> Creature {
  :animal(animal) = creature else return creature
  match Species.all.get(Int(animal.species) + 1) {
    some(species) => :animal(Animal { ..animal, species })
    none => :animal(Animal { ..animal, megas: animal.megas + 1 })
  }
}

fn rhymed(creature: Creature) -> Creature {
  :animal(animal) = creature else return creature
  :animal(Animal { ..animal, species: rhyme(animal.species) })
}

fn promoted(creature: Creature) -> Creature {
  :person(rank) = creature else return creature
  :person(Rank.all.get(Int(rank) + 1) else :king)
}

pub table rhyme(species: Species) -> Species {
  :snail => :whale
  :frog  => :hog
  :hare  => :bear
  :goose => :moose
  :fox   => :ox
  :hog   => :frog
  :bear  => :hare
  :moose => :goose
  :ox    => :fox
  :whale => :snail
}

claim every species: Species {
  rhyme(species) != species and rhyme(rhyme(species)) == species
}

pub table misheard(deed: Deed) -> Deed {
  :pickled => :tickled
  :mugged  => :hugged
  :missed  => :kissed
  :watched => :hatched
  :carried => :married
  :tickled => :pickled
  :hatched => :watched
  :hugged  => :mugged
  :kissed  => :missed
  :married => :carried
}

claim every deed: Deed { misheard(deed) != deed and misheard(misheard(deed)) == deed }
