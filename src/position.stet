// Where a locker stands.

pub type Latitude = F64 where -90.0 <= it <= 90.0, "must be from -90 to 90"
pub type Longitude = F64 where -180.0 <= it <= 180.0, "must be from -180 to 180"

pub data Position { lat: Latitude, lon: Longitude }

const meters_per_degree = 111_195.0

// The distance in a straight line. It takes the ground to be flat, which is true enough of a town.
pub fn Position.meters_to(self, other: Position) -> Int {
  north = other.lat - @lat
  east = (other.lon - @lon) * ((@lat + other.lat) / 2.0).to_radians().cos()
  meters = (north * north + east * east).sqrt() * meters_per_degree
  meters.round().to_int() else panic("coordinates are bounded")
}

test "a degree of longitude is shorter in Warsaw than one of latitude" {
  center = Position { lat: 52.23, lon: 21.01 }
  expect center.meters_to(center) == 0
  expect center.meters_to(Position { lat: 52.24, lon: 21.01 }) == 1112
  expect center.meters_to(Position { lat: 52.23, lon: 21.0 }) == 681
}
