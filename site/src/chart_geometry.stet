// Where things go on the chart. The units are those of public/coast.svg.
import ../../share/passages { Position, Route }
import ../../share/ports { Port }

pub data Point { x: F64, y: F64 }

pub fn Point.new(position: Position) -> Point {
  Point { x: (position.longitude - 19.0) * 79.0, y: (41.0 - position.latitude) * 100.0 }
}

fn Point.text(self) -> Text { "{@x.to_fixed(1)} {@y.to_fixed(1)}" }

// The part of the chart that's shown.
pub data Frame { left: F64, top: F64, width: F64, height: F64 }

const frame_shape = 1.6
const all_of_greece = Frame { left: 20.0, top: 80.0, width: 768.0, height: 480.0 }

// Marks are measured in this, so that they keep their size on the screen however much sea is shown.
pub fn Frame.unit(self) -> F64 { @width / 100.0 }

// Leaves room around the routes for their ports' names.
pub fn frame_around(routes: [Route]) -> Frame {
  points = routes.flat_map(route => route.waypoints()).map(it => Point(it))
  (xs, ys) = (points.map(it => it.x), points.map(it => it.y))
  (some(west), some(east)) = (xs.min(), xs.max()) else return all_of_greece
  (some(north), some(south)) = (ys.min(), ys.max()) else return all_of_greece
  width = max(170.0, 1.25 * max(east - west, (south - north) * frame_shape) + 50.0)
  height = width / frame_shape
  Frame { left: (west + east - width) / 2.0, top: (north + south - height) / 2.0, width, height }
}

// An SVG path for a route. It bows to starboard, so that the way home doesn't hide the way out.
pub fn course(route: Route) -> Text {
  points = route.waypoints().map(it => Point(it))
  bow = if points.size == 2 { 0.14 } else { 0.04 }
  var path = "M {points[0].text()}"
  for i in 1..points.size {
    (a, b) = (points[i - 1], points[i])
    bend = Point {
      x: (a.x + b.x) / 2.0 - (b.y - a.y) * bow,
      y: (a.y + b.y) / 2.0 + (b.x - a.x) * bow,
    }

    path.add(" Q {bend.text()} {b.text()}")
  }

  path
}

// Something on the chart that a name mustn't cover. A port's dot is one with no text.
pub data Mark { text: Text, middle: Point, width: F64, height: F64 }

fn Mark.overlaps(self, other: Mark) -> Bool {
  2.0 * (@middle.x - other.middle.x).abs() < @width + other.width
    and 2.0 * (@middle.y - other.middle.y).abs() < @height + other.height
}

// Puts each name on the first side of its port that has room, and leaves it out if none has.
pub fn place_names(harbors: [Port], frame: Frame) -> List<Mark> {
  dot = 2.4 * frame.unit()
  var marks =
    harbors.map(it => Mark { text: "", middle: Point(Position(it)), width: dot, height: dot })
  for harbor in harbors {
    clear = places_for(harbor, frame).filter(it => not marks.any(mark => mark.overlaps(it)))
    if clear.first() is some(name) { marks.push(name) }
  }

  marks.filter(it => not it.text.is_empty())
}

// The side away from the chart's middle is first, since routes seldom leave that way.
fn places_for(harbor: Port, frame: Frame) -> List<Mark> {
  (at, unit) = (Point(Position(harbor)), frame.unit())
  (width, height) = (2.1 * unit * F64(harbor.label.size), 4.0 * unit)
  outward = if at.y <= frame.top + frame.height / 2.0 { -height } else { height }
  aside = width / 2.0 + 2.0 * unit
  [(0.0, outward), (0.0, -outward), (aside, 0.0), (-aside, 0.0)].map(((right, down)) => {
    Mark { text: harbor.label, middle: Point { x: at.x + right, y: at.y + down }, width, height }
  })
}

test "both ports of a route are named" {
  route = Route { from: each(Port.all), to: each(Port.all) }
  expect place_names([route.from, route.to], frame_around([route])).size == 2
}

expect course(Route { from: :athens, to: :mykonos }) == "M 371.3 309.0 Q 429.0 349.4 499.3 354.0"

test "every port of every route is inside the frame" (routes: List<Route>) {
  frame = frame_around(routes)
  for point in routes.flat_map(route => route.waypoints()).map(it => Point(it)) {
    expect frame.left < point.x < frame.left + frame.width
    expect frame.top < point.y < frame.top + frame.height
  }
}
