// The line that the player draws. Its type keeps it legal, whatever the page does with it.
import ./village { Heading, Spot, Village, are_joined }
import ./villagers { Villager }

pub type Refusal = no_lane | crosses_itself | already_arrived

pub spec fn is_legal(village: Village, spots: [Spot]) -> Bool {
  // It starts at the well, and keeps to the lanes.
  spots.size >= 1
    and spots[0] == village.well
    and every i in 1..spots.size { are_joined(village, spots[i - 1], spots[i]) }
    // It never comes to a corner twice, so it can't cross itself or pass a doorstep again.
    and every later in 0..spots.size {
      every earlier in 0..later { spots[earlier] != spots[later] }
    }
    // It goes no further than the last door.
    and every i in 0..spots.size - 1 { spots[i] != village.last_door }
}

pub spec fn is_start_of(start: [Spot], spots: [Spot]) -> Bool {
  start.size <= spots.size and every i in 0..start.size { start[i] == spots[i] }
}

pub type Route { pub readonly village: Village, pub readonly spots: List<Spot> }
  claim is_legal(@village, @spots)

pub fn Route.new(village: Village) -> Route {
  claim identical(result.village, village) and result.spots == [village.well]

  Route { village, spots: [village.well] }
}

pub fn Route.tip(self) -> Spot {
  claim result == @spots.last()

  @spots[@spots.size - 1]
}

pub fn Route.has_arrived(self) -> Bool {
  claim result == (@spots.last() == @village.last_door)

  @tip() == @village.last_door
}

// Why the route can't go on to this spot, if it can't.
pub fn Route.refusal(self, next: Spot) -> Refusal? {
  if @has_arrived() { return :already_arrived }
  if not @village.has_lane(@tip(), next) { return :no_lane }
  if @spots.has(next) { return :crosses_itself }
  none
}

pub fn Route.open_steps(self) -> List<Spot> {
  claim every next: Spot { result.has(next) == is_legal(@village, @spots + [next]) }

  Heading.all.map(heading => @tip().toward(heading)).filter(next => @refusal(next) is none)
}

pub fn Route.step(edit self, next: Spot) {
  // Every legal step is taken, and no other.
  claim succeeds == is_legal(@village, old @spots + [next])
  claim if fails { identical(self, old self) } else { @spots == old @spots + [next] }
  claim identical(@village, old @village)

  if @refusal(next) is some(refusal) { fail refusal }
  @spots.push(next)
}

// Takes back the latest step, if there is one.
pub fn Route.step_back(edit self) {
  claim @spots == (old @spots)[..max(1, old @spots.size - 1)]
  claim identical(@village, old @village)

  if @spots.size > 1 { @spots.truncate(@spots.size - 1) }
}

spec fn doorstep_count(village: Village, spots: [Spot]) -> Int {
  spots.count(spot => village.doorsteps.has(spot))
}

// The villagers whose doorsteps the route passes, in order.
pub fn Route.tellers(self) -> List<Villager> {
  claim result.size == doorstep_count(@village, @spots)
  claim every i, spot in @spots {
    if @village.doorsteps.has(spot) {
      result.get(doorstep_count(@village, @spots[..i])) == @village.doorsteps.get(spot)
    }
  }

  // No card is ticked for a door that the line didn't touch, and none that it touched is left out.
  claim every villager: Villager {
    result.has(villager) == any spot in @spots { @village.doorsteps.get(spot) == villager }
  }

  @spots.filter_map(spot => @village.doorsteps.get(spot))
}

// The number that the map shows at a doorstep which the route passes, counting from 1.
pub fn Route.turn(self, spot: Spot) -> Int? {
  claim (result is not none) == (@spots.has(spot) and @village.doorsteps.has(spot))
  claim every i, passed in @spots {
    if passed == spot and result is some(number) {
      number == doorstep_count(@village, @spots[..=i])
    }
  }

  // The comic's panel with that number is this villager's.
  claim if result is some(number) { @tellers().get(number - 1) == @village.doorsteps.get(spot) }

  if not @village.doorsteps.has(spot) { return none }
  at = try @spots.find(spot)
  1 + @spots[..at].count(earlier => @village.doorsteps.has(earlier))
}

// What's kept is the longest legal start of what was saved, or the bare well if it has none.
pub spec fn is_legal_part(village: Village, saved: [Spot], kept: [Spot]) -> Bool {
  if saved.first() != village.well { return kept == [village.well] }
  is_start_of(kept, saved)
    and is_legal(village, kept)
    and every size in kept.size + 1..=saved.size { not is_legal(village, saved[..size]) }
}

// Walks a line that was saved, as far as it's legal in this village.
pub fn retrace(village: Village, saved: [Spot]) -> Route {
  claim identical(result.village, village)
  claim is_legal_part(village, saved, result.spots)

  var route = Route(village)
  if saved.first() != village.well { return route }
  for i in 1..saved.size {
    // The line has been followed exactly so far.
    invariant route.spots == saved[..i]

    // A damaged spot may be too far off to measure, so it's only compared.
    if not route.open_steps().has(saved[i]) { break }
    route.step(saved[i]) catch _ { panic("an open step was refused") }
  }

  route
}

// Walks directions that are written in the source, such as "ees" for east, east and south.
pub fn from_directions(village: Village, directions: Str) -> Route {
  var route = Route(village)
  for initial in directions.bytes {
    heading = Heading.all.first_where(it => it.name[0] == initial) else panic("unknown direction")
    route.step(route.tip().toward(heading))
  }

  route
}
