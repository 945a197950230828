// Reads districts from a GeoJSON FeatureCollection (RFC 7946).
import json
import ./district { District, Point, Polygon, Ring, Value }

// The names of the properties that hold a district's name, its population and any value.
pub data Fields { name: Text = "name", population: Text = "population", value: Text? = none }

pub type BadValue { pub district: Text, pub property: Text }

pub fn read_districts(source: [u8], fields: Fields) -> List<District> {
  document = json.parse(source)
  var districts = List<District>()
  for feature in document.at("features").items() { districts.push(read_district(feature, fields)) }
  districts
}

fn read_district(feature: json.Node, fields: Fields) -> District {
  properties = feature.at("properties")
  name = properties.at(fields.name)
  geometry = feature.at("geometry")
  var district = District {
    name: if name.as_int() is some(code) { "{code}" } else { name.text() },
    population: read_population(properties.at(fields.population)),
    polygons: read_polygons(geometry),
  }

  area = district.area()
  if not area.is_finite() { fail geometry.error("is too large to measure") }
  if area <= 0.0 { fail geometry.error("has no area") }
  if fields.value is some(property) and properties.at(property).has_value() {
    number = properties.at(property).as_float()
      else fail BadValue { district: district.name, property }
    district.value = Value(number)
  }

  district
}

// Mapping programs often write a count as 1200.0, so it's read as a float. Those are exact up to
// 2^53, which is a little over the limit here.
fn read_population(node: json.Node) -> Size {
  number = node.float()
  if number.to_int(0, 1_000_000_000_000_000) is some(count) and F64(count) == number {
    return count
  }

  fail node.error("must be a whole number from 0 to 10^15")
}

fn read_polygons(geometry: json.Node) -> List<Polygon> {
  coordinates = geometry.at("coordinates")
  match geometry.at("type").text() {
    "Polygon" => [read_polygon(coordinates)]
    "MultiPolygon" => coordinates.list(f: read_polygon)
    else => fail geometry.at("type").error("must be Polygon or MultiPolygon")
  }
}

fn read_polygon(rings: json.Node) -> Polygon {
  var holes = rings.list(min_items: 1, f: read_ring)
  outline = holes.remove(0)
  Polygon { outline, holes }
}

fn read_ring(points: json.Node) -> Ring {
  points.list(min_items: 3, f: point => Point {
    x: point.item(0).float(),
    y: point.item(1).float(),
  })
}
