// Where a village's corners and lanes fall in its drawing.
import ./village { Heading, Spot, Village }

const cell_width = 164.0
const cell_height = 142.0

// A house stands above and to the right of its doorstep, so those margins are the wide ones.
const left_margin = 52.0
const right_margin = 154.0
const top_margin = 130.0
const bottom_margin = 52.0

// How near a dragged pointer has to come to a corner to count as being there.
const reach = 54.0

pub data Point { x: F64, y: F64 }

pub fn Point.distance(self, other: Point) -> F64 { (@x - other.x).hypot(@y - other.y) }

pub fn Point.part_way(self, to: Point, share: F64) -> Point {
  Point { x: @x + (to.x - @x) * share, y: @y + (to.y - @y) * share }
}

pub fn Point.pair(self) -> Text { "{@x.to_fixed(0)} {@y.to_fixed(0)}" }

// An upright chart swaps rows for columns, to suit a phone.
pub data Chart { columns: Int, rows: Int, is_upright: Bool }

pub fn Chart.new(village: Village, is_upright: Bool) -> Chart {
  Chart { columns: village.columns, rows: village.rows, is_upright }
}

pub fn Chart.width(self) -> F64 {
  left_margin + cell_width * F64((if @is_upright { @rows } else { @columns }) - 1) + right_margin
}

pub fn Chart.height(self) -> F64 {
  top_margin + cell_height * F64((if @is_upright { @columns } else { @rows }) - 1) + bottom_margin
}

pub fn Chart.point(self, spot: Spot) -> Point {
  (across, down) = if @is_upright { (spot.row, spot.column) } else { (spot.column, spot.row) }
  Point {
    x: left_margin + cell_width * F64(across) + wobble(7 * across + 3 * down),
    y: top_margin + cell_height * F64(down) + wobble(5 * across + 11 * down + 4),
  }
}

// The corner that lies this way on the screen, where north is up.
pub fn Chart.beside(self, spot: Spot, heading: Heading) -> Spot {
  if not @is_upright { return spot.toward(heading) }
  Spot { column: spot.column + heading.down, row: spot.row + heading.across }
}

// A repeatable nudge of up to 6 either way, since no village was built with a ruler.
fn wobble(seed: Int) -> F64 { F64((seed * seed + 5 * seed).floor_mod(13) - 6) }

// An SVG path through these corners. Each lane bends in the same way whichever end it's walked
// from, so a route lies exactly on the lanes.
pub fn Chart.path(self, spots: [Spot]) -> Text {
  var path = "M{@point(spots[0]).pair()}"
  for i in 1..spots.size {
    (from, to) = (spots[i - 1], spots[i])
    middle = @point(from).part_way(@point(to), 0.5)
    bend = 2.0 * wobble(3 * (from.column + to.column) + 5 * (from.row + to.row))
    control = Point { x: middle.x + bend, y: middle.y + bend }
    path.add(" Q{control.pair()} {@point(to).pair()}")
  }

  path
}

// The corners that a pointer passes on a straight move, in order. A quick hand can pass several
// between two events.
pub fn Chart.spots_along(self, spots: [Spot], from: Point, to: Point) -> List<Spot> {
  samples = (from.distance(to) / 10.0).to_int_clamped(1, 200)
  var passed = List<Spot>()
  for i in 1..=samples {
    point = from.part_way(to, F64(i) / F64(samples))
    spot = spots.first_where(it => @point(it).distance(point) <= reach) else continue
    if passed.last() != spot { passed.push(spot) }
  }

  passed
}
