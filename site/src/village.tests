// The map and the cards take these for granted, and Village's type doesn't promise them.
pub fn expect_well_laid_out(village: Village) {
  spots = village.spots()

  // Every lane that's drawn can be walked, and stays on the map.
  expect village.lanes.all(lane => village.has_lane(lane.from, lane.to))
  expect village.lanes.all(lane => spots.has(lane.from) and spots.has(lane.to))

  // The well, the last door and each doorstep have a corner to themselves.
  landmarks = village.doorsteps.keys() + [village.well, village.last_door]
  expect landmarks.all(spot => spots.has(spot)) and Set.of(landmarks).size == landmarks.size

  // A card and its tick stand for just one doorstep.
  expect Set.of(village.doorsteps.values()).size == village.doorsteps.size
}

test "a plan is read mark by mark" {
  plan = """
    2-W +
    |   |
    +-1-X
    """
  village = from_plan(plan, [:poet, :baker])
  expect (village.columns, village.rows) == (3, 2)
  expect village.well == Spot { column: 1, row: 0 }
    and village.last_door == Spot { column: 2, row: 1 }
  expect village.doorsteps.map((spot, villager) => (spot.column, spot.row, villager))
    == [(0, 0, :baker), (1, 1, :poet)]
  expect village.lanes.map(it => (it.from.column, it.from.row, it.to.column, it.to.row)).sorted()
    == [(0, 0, 0, 1), (0, 0, 1, 0), (0, 1, 1, 1), (1, 1, 2, 1), (2, 0, 2, 1)]
}
