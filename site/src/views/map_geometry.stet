// Where the map's markers and channels go, in the units of its picture.
import ../rules/layout { Layout, Link }

const row_height = 62.0
const margin = 30.0

// How far a channel should stay from the center of a marker that it doesn't join.
const clearance = 28.0

// The bends that a long channel may take, in rows, from the gentlest up.
const bows = [0.0, 0.65, -0.65, 1.0, -1.0, 1.4, -1.4, 2.0, -2.0]

pub data Point { x: F64, y: F64 }

// A cubic curve, whose middle is pulled down by `bow`.
pub data Channel { from: Point, to: Point, bow: F64 }

pub fn height_of(grid: Layout) -> F64 { F64(grid.rows) * row_height + margin }

pub fn points_of(grid: Layout, width: F64) -> List<Point> {
  column_width = width / F64(grid.columns)
  grid.spots.map(spot => Point {
    x: (F64(spot.column) + 0.5) * column_width,
    y: margin + spot.row * row_height,
  })
}

// A link that skips columns bends round the patches between, so that it doesn't seem to join them.
pub fn channel_for(link: Link, points: [Point], height: F64) -> Channel {
  (from, to) = (points[link.from], points[link.to])
  between = points.filter(point => from.x < point.x < to.x)
  choices = bows.map(rows => Channel { from, to, bow: rows * row_height })
  choices.min_by(channel => channel.snags(between, height))
    else panic("there are bows to choose from")
}

// How many points along the channel are off the picture, or on a marker.
fn Channel.snags(self, markers: [Point], height: F64) -> Int {
  samples = List.filled_by(31, step => @point_at(F64(step) / 30.0))
  samples.count(at => {
    not 0.0 < at.y < height
      or markers.any(
        marker => (marker.x - at.x).abs() < clearance and (marker.y - at.y).abs() < clearance
      )
  })
}

fn Channel.controls(self) -> (Point, Point) {
  middle = (@from.x + @to.x) / 2.0
  (Point { x: middle, y: @from.y + @bow }, Point { x: middle, y: @to.y + @bow })
}

fn Channel.point_at(self, along: F64) -> Point {
  (first, second) = @controls()
  Point {
    x: bezier(@from.x, first.x, second.x, @to.x, along),
    y: bezier(@from.y, first.y, second.y, @to.y, along),
  }
}

fn bezier(start: F64, first: F64, second: F64, end: F64, along: F64) -> F64 {
  left = 1.0 - along
  left * left * (left * start + 3.0 * along * first)
    + along * along * (3.0 * left * second + along * end)
}

pub fn Channel.path(self) -> Text {
  (first, second) = @controls()
  "M{@from.x} {@from.y} C{first.x} {first.y} {second.x} {second.y} {@to.x} {@to.y}"
}

test "a channel runs from one marker to the other, and bends only to pass a third" {
  points = [100.0, 300.0, 500.0].map(x => Point { x, y: 30.0 })
  expect channel_for(Link { from: 0, to: 1 }, points, 92.0).path()
    == "M100 30 C200 30 200 30 300 30"
  bypass = channel_for(Link { from: 0, to: 2 }, points, 92.0)
  expect 30.0 + clearance < bypass.point_at(0.5).y < 92.0
}
