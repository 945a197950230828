import ./sketch

type Owner = Int where 0 <= it <= 3
type Spot = Int where 0 <= it < 10
type Letters = Int where 1 <= it <= 9
type Sea = Int where 0 <= it <= 300

fn named(names: [Str]) -> List<District> {
  names.map(name => District { name, population: 1, polygons: [] })
}

// Adds water below a sketch, until the picture is this high.
fn padded(rows: Str, height: Length) -> Grid {
  var grid = sketch.parse(rows)
  grid.labels.grow_to(grid.width * height, water)
  Grid { ..grid, height }
}

fn texts(grid: Grid, names: [Str]) -> List<Text> {
  place(grid, named(names)).map(caption => caption?.text else "none")
}

test "a name is used if it only just fits" {
  expect place(padded("AAA", 100), named(["Århus"]))[0]?.box
    == Rectangle { left: 8000, top: 8000, width: 3000, height: 1000 }
  expect texts(padded("AAA", 100), ["Aarhus"]) == ["1"]
  expect texts(padded("AAA", 101), ["Århus"]) == ["none"]
}

test "a box's height needn't be a whole number of pixels" {
  expect texts(padded("AAAAAAAAA AAAAAAAAA", 150), ["Ten letter"]) == ["Ten letter"]
}

test "a name may fit on a small piece, and not on the largest" {
  expect texts(padded("AA.AAA AA.... AA....", 100), ["Ashby"]) == ["Ashby"]
}

test "a label keeps off a hole, and a blank name gets its number" {
  expect texts(padded("AAA ABA AAA", 200), ["A", "B"]) == ["none", "none"]
  expect texts(padded("AABB", 100), ["", " "]) == ["1", "2"]
}

test "a label with room to spare is in the middle, and no more than a sixtieth high" {
  expect place(sketch.enlarged("A", 44), named(["Vale"]))[0]?.box
    == Rectangle { left: 28_800, top: 29_500, width: 2400, height: 1000 }
}

fn is_on(grid: Grid, label: Int, box: Rectangle) -> Bool {
  for row in box.top / 1000..(box.top + box.height).ceil_div(1000) {
    for column in box.left / 1000..(box.left + box.width).ceil_div(1000) {
      if grid.labels[row * grid.width + column] != label { return false }
    }
  }

  true
}

// Tries the smallest box at each pixel's corner, since a box that fits can be slid to one.
fn fits_anywhere(grid: Grid, label: Int, text: Str) -> Bool {
  (width, height) = (6 * grid.longer_side() * text.size, 10 * grid.longer_side())
  for pixel in 0..20 * grid.width {
    (left, top) = (pixel % grid.width * 1000, pixel / grid.width * 1000)
    if is_on(grid, label, Rectangle { left, top, width, height }) { return true }
  }

  false
}

test "a label is the first that fits anywhere, and lies on its own district" (
  patches: List<(Owner, Spot, Spot, Spot, Spot)>,
  lengths: [Letters; 3],
  sea: Sea,
) {
  var grid = padded("AAAAAAAAAA ".repeat(10), 26 + sea)
  for (owner, a, b, c, d) in patches {
    for row in min(a, b)..=max(a, b) {
      for column in min(c, d)..=max(c, d) { grid.labels[grid.pixel_at(column, row)] = Label(owner) }
    }
  }

  names = lengths.map(length => "x".repeat(length))
  for i, found in place(grid, named(names.map(name => name[..]))) {
    options: List<Text> = [names[i], "{i + 1}"]
    expect found?.text == options.first_where(text => fits_anywhere(grid, i + 1, text))
    Caption { text, is_number, box } = found else continue
    expect is_on(grid, i + 1, box) and is_number == (text != names[i])
    expect box.height >= 10 * grid.height and 10 * box.width == 6 * box.height * text.size
  }
}
