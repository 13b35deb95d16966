// Makes up a village, a dull fact and a headline from a seed. Links carry only the seed, so a
// change here changes the villages that people have shared. edition.tests pins them.
import random { Rng }
import ./puzzle { Puzzle, rumor }
import ./route { Route }
import ./search { each_ending }
import ./story { Deed, Place, Rank, Species, Story, animals, people }
import ./village { Lane, Spot, Village }
import ./villagers { Villager }
import ./wording { phrases }

// `must_visit` is how many doorsteps a winning route has to pass, at the least.
pub table Scale | columns: Int | rows: Int | houses: Int | closed_lanes: Int | must_visit: Int {
  hamlet        | 4            | 3         | 4           | 1                 | 3
  village       | 5            | 4         | 6           | 5                 | 4
  town          | 5            | 4         | 8           | 3                 | 6
}

pub fn generate(scale: Scale, seed: Int) -> Puzzle {
  var rng = random.stream(seed, Int(scale))
  loop {
    cast = choose_cast(edit rng, scale.houses)
    fact = dull_fact(edit rng, needs_person: cast.has(:butler))
    village = lay_out(edit rng, scale, cast)
    if best_route(village, fact, scale) is some(route) { return Puzzle(fact, route) }
  }
}

fn pick<T: Copy>(edit rng: Rng, choices: [T]) -> T { choices[rng.below(choices.size)] }

// At least two of the three best-known gossips live in every village.
fn choose_cast(edit rng: Rng, size: Int) -> List<Villager> {
  regulars = rng.sample([Villager.baker, Villager.widow, Villager.twins], 2)
  regulars + rng.sample(Villager.all.filter(other => not regulars.has(other)), size - 2)
}

fn dull_fact(edit rng: Rng, needs_person: Bool = false) -> Story {
  small = rng.sample(Species.all[..=Int(Species.hog)], 2)
  doers = if needs_person or rng.chance(0.6) {
    people(rng.between(1, 2), pick(edit rng, [Rank.farmer, Rank.vicar, Rank.mayor]))
  } else {
    animals(rng.between(1, 2), small[0])
  }

  deed = pick(edit rng, [Deed.missed, Deed.watched, Deed.carried])
  others = animals(doers.count + rng.between(1, 3), small[1])
  Story(doers, deed, others, pick(edit rng, [Place.pond, Place.barn, Place.market]))
}

fn lay_out(edit rng: Rng, scale: Scale, cast: [Villager]) -> Village {
  var village = Village {
    columns: scale.columns,
    rows: scale.rows,
    lanes: Set.of(every_lane(scale)),
    doorsteps: Map(),
    well: Spot { column: 0, row: rng.below(scale.rows) },
    last_door: Spot { column: scale.columns - 1, row: rng.below(scale.rows) },
  }

  for lane in rng.sample(every_lane(scale), scale.closed_lanes) {
    leaves_no_dead_end = [lane.from, lane.to].all(end => village.neighbors(end).size > 2)
    if leaves_no_dead_end { village.lanes.swap_remove(lane) }
  }

  vacant = village.spots().filter(spot => village.is_plain_corner(spot))
  for i, spot in rng.sample(vacant, cast.size) { village.doorsteps[spot] = cast[i] }
  village
}

fn every_lane(scale: Scale) -> List<Lane> {
  var lanes = List<Lane>()
  for row in 0..scale.rows {
    for column in 0..scale.columns {
      from = Spot { column, row }
      if column + 1 < scale.columns { lanes.push(Lane { from, to: from.toward(:east) }) }
      if row + 1 < scale.rows { lanes.push(Lane { from, to: from.toward(:south) }) }
    }
  }

  lanes
}

// A headline that the village can print: how many routes lead to it, and the one that passes the
// fewest doorsteps.
data Candidate { route_count: Int, route: Route, visits: Int }

fn candidates(village: Village, fact: Story) -> Map<Story, Candidate> {
  var found = Map<Story, Candidate>()
  each_ending(Route(village), route => {
    visits = route.tellers().size
    edit known =
      found.get_or_insert(rumor(fact, route), Candidate { route_count: 0, route, visits })
    known.route_count += 1
    if visits < known.visits {
      known = Candidate { route_count: known.route_count, route, visits }
    }
  })

  found
}

// A good headline is far from the fact, is seldom reached by luck, and needs most of the village
// but not all of it.
fn best_route(village: Village, fact: Story, scale: Scale) -> Route? {
  fair = candidates(village, fact)
    .values()
    .filter(it => scale.must_visit <= it.visits < scale.houses and wildness(fact, it.route) >= 3)
  best = try fair.max_by(it => 2 * wildness(fact, it.route) - it.route_count)
  best.route
}

fn wildness(fact: Story, route: Route) -> Int {
  phrases(rumor(fact, route), fact).count(phrase => phrase.differs)
}
