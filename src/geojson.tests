const square = "[[0,0],[4,0],[4,4],[0,4],[0,0]]"
const hole = "[[1,1],[1,2],[2,2],[2,1],[1,1]]"
const ashby = `{"name":"Ashby","population":700}`

fn polygon(rings: Str) -> Text { `{"type":"Polygon","coordinates":[` + rings + "]}" }

fn read_one(properties: Str, geometry: Str, fields: Fields = Fields {}) -> District {
  source = `{"features":[{"properties":` + properties + `,"geometry":` + geometry + "}]}"
  read_districts(source, fields)[0]
}

fn complaint(properties: Str, geometry: Str) -> Text {
  _ = read_one(properties, geometry) catch json.Error(e) { return "{e}" }
  "accepted"
}

test "a polygon's holes don't count toward its area" {
  district = read_one(ashby, polygon("{square},{hole}"))
  expect district.name == "Ashby" and district.population == 700
  expect district.area() == 15.0
}

test "a district may have several polygons" {
  geometry = `{"type":"MultiPolygon","coordinates":` + "[[{square}],[[[5,0],[7,0],[5,1,99]]]]}"
  expect read_one(ashby, geometry).area() == 17.0
}

test "other properties can be chosen, and a name may be a number" {
  fields = Fields { name: "code", population: "adults" }
  district = read_one(`{"code":12,"adults":5.0}`, polygon(square), fields)
  expect district.name == "12" and district.population == 5
}

test "a mistake is reported with its place" {
  expect complaint(`{"name":"A"}`, polygon(square))
    == `"features[0].properties.population": is needed`
  expect complaint(`{"name":"A","population":-1}`, polygon(square))
    == `"features[0].properties.population": must be a whole number from 0 to 10^15`
  expect complaint(`{"name":"A","population":1.5}`, polygon(square))
    == `"features[0].properties.population": must be a whole number from 0 to 10^15`
  expect complaint(ashby, `{"type":"Point","coordinates":[0,0]}`)
    == `"features[0].geometry.type": must be Polygon or MultiPolygon`
  expect complaint(ashby, polygon(""))
    == `"features[0].geometry.coordinates": must have 1 or more items`
  expect complaint(ashby, polygon("[[0,0],[1,1],[2,2]]")) == `"features[0].geometry": has no area`
  expect complaint(ashby, polygon("[[0,0],[1,1],[2]]"))
    == `"features[0].geometry.coordinates[0][2][1]": is needed`
  expect complaint(ashby, polygon("[[0,0],[1e300,0],[0,1e300]]"))
    == `"features[0].geometry": is too large to measure`
}

fn value_of(rate: Str) -> Value? {
  properties = `{"name":"Ashby","population":700,` + rate + "}"
  read_one(properties, polygon(square), Fields { value: "rate" }).value
}

test "a value is a number, or else null or missing" {
  expect value_of(`"rate":-3.5`) == -3.5 and value_of(`"rate":0`) == 0.0
  expect value_of(`"rate":null`) is none and value_of(`"other":"x"`) is none
  wrong = each(`"4.5"`, `""`, `"NaN"`, "true", "[1]", "\{}", "1e999")
  expect value_of(`"rate":` + wrong) fails BadValue { district: "Ashby", .. }
}
