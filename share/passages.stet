// A passage from one port to another, and how long it is.
import ./ports { Port }

pub data Route { from: Port, to: Port }

pub fn Route.reversed(self) -> Route { Route { from: @to, to: @from } }

pub fn Route.label(self) -> Text { "{@from.label} → {@to.label}" }

pub fn Route.both_ways(self) -> Text { "{@from.label} ⇄ {@to.label}" }

pub data Position { latitude: F64, longitude: F64 }

pub fn Position.new(harbor: Port) -> Position {
  Position { latitude: harbor.latitude, longitude: harbor.longitude }
}

// From the Ionian to the Aegean: past Oxia, along the Gulf of Corinth and through its canal.
const through_the_canal: List<Position> = [
  Position { latitude: 38.25, longitude: 21.05 },
  Position { latitude: 38.33, longitude: 22.05 },
  Position { latitude: 37.93, longitude: 22.98 },
]

// The course is straight, except that the way between the two seas is through the canal.
pub fn Route.waypoints(self) -> List<Position> {
  between = match (@from.region is :ionian, @to.region is :ionian) {
    (true, false) => through_the_canal
    (false, true) => through_the_canal.reversed()
    else => []
  }

  [Position(@from)] + between + [Position(@to)]
}

pub type Miles = Int where 0 <= it <= 1_000

// The length of the course, in whole nautical miles.
pub fn Route.miles(self) -> Miles {
  points = @waypoints()
  var miles = 0.0
  for i in 1..points.size { miles += miles_between(points[i - 1], points[i]) }

  miles.round().to_int() else panic("every port is in Greece")
}

// A minute of latitude is a mile. Greece is small enough to be treated as flat.
fn miles_between(a: Position, b: Position) -> F64 {
  north = b.latitude - a.latitude
  east = (b.longitude - a.longitude) * ((a.latitude + b.latitude) / 2.0).to_radians().cos()
  60.0 * (north * north + east * east).sqrt()
}

// These are great-circle distances, which were worked out separately.
expect Route { from: :athens, to: :mykonos }.miles() == 82
expect Route { from: :kos, to: :rhodes }.miles() == 52
expect Route { from: :lefkada, to: :athens }.miles() == 170

test "a route is as long one way as the other" (route: Route) {
  expect route.miles() == route.reversed().miles()
}
