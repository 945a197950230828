// Lets tests write districts as GeoJSON.
import json
import ./district { Point, Polygon, Ring }
import ./figures { box }

pub type Geometry = single(Polygon) | multiple(List<Polygon>)

pub data Feature {
  name: Text,
  population: Int,
  geometry: Geometry,

  // The JSON of any other properties, by name. One may take the place of the name or the
  // population.
  others: Map<Text, Text> = Map(),
}

pub fn feature(name: Str, population: Int, outline: Ring, holes: List<Ring> = []) -> Feature {
  Feature { name, population, geometry: :single(Polygon { outline, holes }) }
}

// Returns a district that's a rectangle from `west` to `east`, and 10 units high.
pub fn strip(name: Str, population: Int, west: Int, east: Int) -> Feature {
  feature(name, population, closed(box(F64(west), 0.0, F64(east), 10.0)))
}

// Each rectangle is given as west, south, east and north. Any holes are in the first.
pub fn rectangles(
  name: Str,
  population: Int,
  bounds: [[F64; 4]],
  holes: List<Ring> = [],
) -> Feature {
  var polygons = bounds.map(([w, s, e, n]) => Polygon { outline: closed(box(w, s, e, n)) })
  polygons[0].holes = holes
  Feature { name, population, geometry: :multiple(polygons) }
}

// Returns a district that's a rectangle from `west` to `east`, and 100 units high.
pub fn band(name: Str, population: Int, west: Int, east: Int) -> Feature {
  rectangles(name, population, [[F64(west), 0.0, F64(east), 100.0]])
}

// Repeats the first corner at the end, as GeoJSON asks. The program takes a ring either way.
fn closed(corners: Ring) -> Ring { corners + [corners[0]] }

// The value is JSON.
pub fn Feature.with_property(take self, name: Str, value: Str) -> Feature {
  @others[name] = value
  self
}

// The labels give the properties that the name and the population are written as.
pub fn collection(features: [Feature], name: Str = "name", population: Str = "population") -> Text {
  object([("features", array(features.map(each => write_feature(each, name, population))))])
}

fn write_feature(district: Feature, name: Str, population: Str) -> Text {
  var properties = Map<Text, Text>()
  properties[name] = json.quote(district.name)
  properties[population] = "{district.population}"
  for key, value in district.others { properties[key] = value }

  (kind, coordinates) = match district.geometry {
    :single(polygon) => ("Polygon", write_polygon(polygon))
    :multiple(polygons) => ("MultiPolygon", array(polygons.map(polygon => write_polygon(polygon))))
  }

  object([
    ("properties", object(properties.map((key, value) => (key, value)))),
    ("geometry", object([("type", json.quote(kind)), ("coordinates", coordinates)])),
  ])
}

fn write_polygon(polygon: Polygon) -> Text {
  rings = [polygon.outline] + polygon.holes
  array(rings.map(ring => array(ring.map((Point { x, y }) => "[{x},{y}]"))))
}

fn object(members: [(Text, Text)]) -> Text {
  "\{" + members.map(((name, value)) => "{json.quote(name)}:{value}").join(",") + "}"
}

fn array(items: [Text]) -> Text { "[{items.join(",")}]" }
