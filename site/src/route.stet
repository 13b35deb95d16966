// The line that the player draws. Its type keeps it legal, whatever the page does with it.
import ./village { Heading, Spot, Village }
import ./villagers { Villager }

pub type Refusal = no_lane | crosses_itself | already_arrived

pub type Route { pub readonly village: Village, pub readonly spots: List<Spot> }
  // It starts at the well, and keeps to the lanes.
  claim @spots.size >= 1 and @spots[0] == @village.well
  claim every i in 1..@spots.size { @village.has_lane(@spots[i - 1], @spots[i]) }
  // It never comes to a corner twice, so it can't cross itself or pass a doorstep again.
  claim every later in 0..@spots.size {
    every earlier in 0..later { @spots[earlier] != @spots[later] }
  }
  // It goes no further than the last door.
  claim every i in 0..@spots.size - 1 { @spots[i] != @village.last_door }

pub fn Route.new(village: Village) -> Route {
  claim result.village == village and result.spots == [village.well]

  Route { village, spots: [village.well] }
}

pub fn Route.tip(self) -> Spot { @spots[@spots.size - 1] }

pub fn Route.has_arrived(self) -> Bool { @tip() == @village.last_door }

// Why the route can't go on to this spot, if it can't.
pub fn Route.refusal(self, next: Spot) -> Refusal? {
  if @has_arrived() { return :already_arrived }
  if not @village.has_lane(@tip(), next) { return :no_lane }
  if @spots.has(next) { return :crosses_itself }
  none
}

pub fn Route.open_steps(self) -> List<Spot> {
  Heading.all.map(heading => @tip().toward(heading)).filter(next => @refusal(next) is none)
}

pub fn Route.step(edit self, next: Spot) {
  // Every legal step is taken.
  claim succeeds
    == old (@village.has_lane(@tip(), next)
      and not @spots.has(next)
      and @tip() != @village.last_door)
  claim if fails { identical(self, old self) } else { @spots == old @spots + [next] }
  claim identical(@village, old @village)

  if @refusal(next) is some(refusal) { fail refusal }
  @spots.push(next)
}

// Takes back the latest step, if there is one.
pub fn Route.step_back(edit self) {
  claim @spots == (old @spots)[..max(1, old @spots.size - 1)]
  claim identical(@village, old @village)

  if @spots.size > 1 { @spots.truncate(@spots.size - 1) }
}

// The villagers whose doorsteps the route passes, in order.
pub fn Route.tellers(self) -> List<Villager> {
  @spots.filter_map(spot => @village.doorsteps.get(spot))
}

// Walks directions that are written in the source, such as "ees" for east, east and south.
pub fn from_directions(village: Village, directions: Str) -> Route {
  var route = Route(village)
  for initial in directions.bytes {
    heading = Heading.all.first_where(it => it.name[0] == initial) else panic("unknown direction")
    route.step(route.tip().toward(heading))
  }

  route
}
