// A village is a grid of corners, joined by lanes. Some corners are doorsteps.
import json { Json }
import ./villagers { Villager }

pub data Spot { column: Int, row: Int }
pub Spot is Json

pub table Heading | across: Int | down: Int {
  north           | 0           | -1
  east            | 1           | 0
  south           | 0           | 1
  west            | -1          | 0
}

pub fn Spot.toward(self, heading: Heading) -> Spot {
  Spot { column: @column + heading.across, row: @row + heading.down }
}

pub fn Spot.distance(self, other: Spot) -> Int {
  (@column - other.column).abs() + (@row - other.row).abs()
}

// A lane can be walked either way.
pub data Lane { from: Spot, to: Spot }

pub data Village {
  columns: Int,
  rows: Int,
  lanes: Set<Lane>,
  doorsteps: Map<Spot, Villager>,
  well: Spot,
  last_door: Spot,
}

// Lanes only join neighbors on the grid, so two of them can meet at a corner and nowhere else.
pub spec fn are_joined(village: Village, from: Spot, to: Spot) -> Bool {
  are_neighbors(from, to) and any lane in village.lanes {
    (lane.from == from and lane.to == to) or (lane.from == to and lane.to == from)
  }
}

spec fn are_neighbors(from: Spot, to: Spot) -> Bool {
  (from.row == to.row and (to.column == from.column + 1 or to.column == from.column - 1))
    or (from.column == to.column and (to.row == from.row + 1 or to.row == from.row - 1))
}

pub fn Village.has_lane(self, from: Spot, to: Spot) -> Bool {
  claim result == are_joined(self, from, to)

  from.distance(to) == 1
    and (@lanes.has(Lane { from, to }) or @lanes.has(Lane { from: to, to: from }))
}

pub fn Village.is_plain_corner(self, spot: Spot) -> Bool {
  not @doorsteps.has(spot) and spot != @well and spot != @last_door
}

pub fn Village.neighbors(self, spot: Spot) -> List<Spot> {
  Heading.all.map(heading => spot.toward(heading)).filter(next => @has_lane(spot, next))
}

// Every corner that a lane reaches, in reading order.
pub fn Village.spots(self) -> List<Spot> {
  var spots = List<Spot>()
  for row in 0..@rows {
    for column in 0..@columns { spots.push(Spot { column, row }) }
  }

  spots.filter(spot => not @neighbors(spot).is_empty())
}

// Reads a plan that's drawn in the source. W is the well, X the last door and + a plain corner, a
// digit is the doorstep of that member of the cast, counting from 1, and - and | are lanes.
pub fn from_plan(plan: Str, cast: [Villager]) -> Village {
  origin = Spot { column: 0, row: 0 }
  var village = Village {
    columns: 0,
    rows: 0,
    lanes: Set(),
    doorsteps: Map(),
    well: origin,
    last_door: origin,
  }

  for y, line in plan.lines() {
    for x, mark in line.bytes {
      spot = Spot { column: x / 2, row: y / 2 }
      village.columns = max(village.columns, spot.column + 1)
      village.rows = spot.row + 1
      match mark {
        'W' => village.well = spot
        'X' => village.last_door = spot
        '1'..='9' => village.doorsteps[spot] = cast[mark - '1']
        '-' => village.lanes.add(Lane { from: spot, to: spot.toward(:east) })
        '|' => village.lanes.add(Lane { from: spot, to: spot.toward(:south) })
        '+' | ' ' => continue
        else => panic("a plan has an unknown mark")
      }
    }
  }

  village
}
