// Places on the earth, and how far apart they are.
import ./data_file { BadRow }

const earth_radius_meters = 6_371_000.0

// In meters from the earth's center, so that measuring a distance takes no trigonometry.
pub type Place { x: F64, y: F64, z: F64 }

pub fn Place.new(latitude: F64, longitude: F64) -> Place {
  north = latitude.to_radians()
  east = longitude.to_radians()
  from_axis = earth_radius_meters * north.cos()
  Place {
    x: from_axis * east.cos(),
    y: from_axis * east.sin(),
    z: earth_radius_meters * north.sin(),
  }
}

// Stands for a place in a Map, whose keys can't be floats.
pub type PlaceKey = (u64, u64, u64)

pub fn Place.key(self) -> PlaceKey { (@x.bits(), @y.bits(), @z.bits()) }

// Returns none if both cells are blank.
pub fn from_cells(latitude: F64?, longitude: F64?) -> Place? {
  match (latitude, longitude) {
    (none, none) => none
    (some(north), some(east)) if north.abs() <= 90.0 and east.abs() <= 180.0 => Place(north, east)
    else => fail BadRow { problem: "that isn't a latitude and a longitude" }
  }
}

// In a straight line, which within a city is as good as along the ground.
pub fn Place.meters_to(self, other: Place) -> F64 {
  ((@x - other.x).powi(2) + (@y - other.y).powi(2) + (@z - other.z).powi(2)).sqrt()
}

// A thousandth of a degree is 111 m going north, and at 60° north half of that going east.
expect Place(60.0, -135.0).meters_to(Place(60.001, -135.0)).round() == 111.0
expect Place(60.0, -135.0).meters_to(Place(60.0, -135.001)).round() == 56.0
expect from_cells(none, none) is none
expect from_cells(45.0, none) fails BadRow { .. }
expect from_cells(-123.1, 49.3) fails BadRow { .. }
