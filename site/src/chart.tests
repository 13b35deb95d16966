const wide = Chart { columns: 5, rows: 4, is_upright: false }
const top_row: List<Spot> = List.filled_by(5, column => Spot { column, row: 0 })

test "a quick move passes each corner on its way, in order" {
  passed = wide.spots_along(top_row, wide.point(top_row[3]), wide.point(top_row[1]))
  expect passed.map(spot => spot.column) == [3, 2, 1]
}

test "the middle of a lane belongs to neither corner" {
  middle = wide.point(top_row[0]).part_way(wide.point(top_row[1]), 0.5)
  expect wide.spots_along(top_row, middle, middle).is_empty()
}

test "every corner has room for its house, either way up" {
  chart = Chart { ..wide, is_upright: each(false, true) }
  point = chart.point(Spot { column: each(0..5), row: each(0..4) })
  expect 40.0 < point.x < chart.width() - 142.0 and 120.0 < point.y < chart.height() - 40.0
}
