import ./village { from_plan }

const plan = """
  W-1-+
  | | |
  +-2 X
  | | |
  +-+-+
  """

const hamlet = from_plan(plan, [:baker, :widow])

test "a route lists the doorsteps that it passes, in its own order" {
  expect from_directions(hamlet, "essen").tellers() == [:baker, :widow]
  expect from_directions(hamlet, "senes").tellers() == [:widow, :baker]
  expect from_directions(hamlet, "sseen").tellers().is_empty()
}

test "doorsteps are numbered in route order, even if two have the same habit" {
  street = from_plan("W-1-+-2-3-4-X", [:baker, :widow, :baker, :widow])
  route = from_directions(street, "eeee")
  expect route.tellers() == [:baker, :widow, :baker]
  expect street.spots().map(spot => route.turn(spot)) == [none, 1, none, 2, 3, none, none]
}

test "a route keeps to the lanes, can't cross itself, and ends at the last door" {
  expect from_directions(hamlet, "n") fails Refusal.no_lane
  expect from_directions(hamlet, "see") fails Refusal.no_lane
  expect from_directions(hamlet, "eswn") fails Refusal.crosses_itself
  expect from_directions(hamlet, "eess") fails Refusal.already_arrived
  expect from_directions(hamlet, "ees").has_arrived()
  expect not from_directions(hamlet, "ee").has_arrived()
}

test "a closed lane is closed from both ends" {
  var village = copy hamlet
  village.last_door = Spot { column: 2, row: 2 }
  expect from_directions(village, "see") fails Refusal.no_lane
  expect from_directions(village, "eesw") fails Refusal.no_lane
}

test "the open steps leave out closed lanes and the route itself" {
  steps = from_directions(hamlet, "es").open_steps()
  expect steps == [Spot { column: 1, row: 2 }, Spot { column: 0, row: 1 }]
}

test "stepping back stops at the well" {
  var route = from_directions(hamlet, "e")
  route.step_back()
  route.step_back()
  expect route.spots == [Spot { column: 0, row: 0 }]
}
