// What each villager's stated habit means, for the prover. This is kept apart from the code in
// villagers.stet that it judges, so that one slip can't change both.
import ./story { Deed, Party, Rank, Species, Story }
import ./villagers { Villager }

// These are the lists on the cards. They're written out again, so that the proofs don't rest on
// the code's tables, or on the order in which story.stet declares its words.
const by_size: List<Species> = [
  :snail, :frog, :hare, :goose, :fox, :hog, :bear, :moose, :ox, :whale,
]

const by_rank: List<Rank> = [:farmer, :vicar, :mayor, :king]

const by_fondness: List<Deed> = [
  :pickled, :mugged, :missed, :watched, :carried, :tickled, :hatched, :hugged, :kissed, :married,
]

const rhymes: List<(Species, Species)> = [
  (:snail, :whale), (:frog, :hog), (:hare, :bear), (:goose, :moose), (:fox, :ox),
]

const mishearings: List<(Deed, Deed)> = [
  (:pickled, :tickled), (:mugged, :hugged), (:missed, :kissed), (:watched, :hatched),
  (:carried, :married),
]

pub spec fn makes_stated_change(villager: Villager, heard: Story, told: Story) -> Bool {
  match villager {
    :baker =>
      told.doers.count == 2 * heard.doers.count and told.others.count == 2 * heard.others.count
    :widow => told.doers == heard.others and told.others == heard.doers
    :twins => has_grown(heard.doers, told.doers) and has_grown(heard.others, told.others)
    :poet => has_rhymed(heard.doers, told.doers) and has_rhymed(heard.others, told.others)
    :butler => has_risen(heard.doers, told.doers) and has_risen(heard.others, told.others)
    :teacher => told.doers.count == heard.others.count and told.others.count == heard.doers.count
    :postman => told.doers.count == heard.doers.count + 1
    :hatter => told.doers.has_hats
    :landlady => told.others.is_tipsy
    :hermit => are_paired(mishearings, heard.deed, told.deed)
    :matchmaker => if heard.deed == :married {
      told.deed == :married
    } else {
      comes_next(by_fondness, heard.deed, told.deed)
    }
    :sailor => told.place == :sea
    :stargazer => told.place == :moon
  }
}

// Each line names a part of the story, and the only villagers who may change it. The widow moves
// both parties whole.
pub spec fn leaves_the_rest_alone(villager: Villager, heard: Story, told: Story) -> Bool {
  (doers, others) = if villager == :widow {
    (heard.others, heard.doers)
  } else {
    (heard.doers, heard.others)
  }

  (told.doers.count == doers.count or villager is :baker | :teacher | :postman)
    and (told.others.count == others.count or villager is :baker | :teacher)
    and (told.doers.creature == doers.creature or villager is :twins | :poet | :butler)
    and (told.others.creature == others.creature or villager is :twins | :poet | :butler)
    and (told.doers.has_hats == doers.has_hats or villager == :hatter)
    and told.others.has_hats == others.has_hats
    and told.doers.is_tipsy == doers.is_tipsy
    and (told.others.is_tipsy == others.is_tipsy or villager == :landlady)
    and (told.deed == heard.deed or villager is :hermit | :matchmaker)
    and (told.place == heard.place or villager is :sailor | :stargazer)
}

spec fn has_grown(before: Party, after: Party) -> Bool {
  match (before.creature, after.creature) {
    (:animal(small), :animal(big)) => if small.species == :whale {
      big.species == :whale and big.megas == small.megas + 1
    } else {
      comes_next(by_size, small.species, big.species) and big.megas == small.megas
    }
    (:person(rank), :person(same)) => rank == same
    else => false
  }
}

spec fn has_rhymed(before: Party, after: Party) -> Bool {
  match (before.creature, after.creature) {
    (:animal(first), :animal(second)) =>
      are_paired(rhymes, first.species, second.species) and second.megas == first.megas
    (:person(rank), :person(same)) => rank == same
    else => false
  }
}

spec fn has_risen(before: Party, after: Party) -> Bool {
  match (before.creature, after.creature) {
    (:person(:king), :person(higher)) => higher == :king
    (:person(lower), :person(higher)) => comes_next(by_rank, lower, higher)
    (:animal(animal), :animal(same)) => animal == same
    else => false
  }
}

spec fn comes_next<T: Equal>(ladder: [T], lower: T, higher: T) -> Bool {
  any i in 1..ladder.size { ladder[i - 1] == lower and ladder[i] == higher }
}

spec fn are_paired<T: Equal + Copy>(pairs: [(T, T)], one: T, other: T) -> Bool {
  pairs.has((one, other)) or pairs.has((other, one))
}
