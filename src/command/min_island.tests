// Clearing small islands, under --min-island.
import server/scenarios
import ../features { Feature, collection, rectangles }
import ../figures { square }
import ../grid { water }
import ../main { Drawing, draw, expect_refusal, land_and_port }
import ../svg_reader

// Vale has skerries of 1 and 4 pixels, and Moor has two of 9 and 10.
fn skerries() -> List<Feature> {
  [
    rectangles("Vale", 601_440, [
      [0.0, 0.0, 50.0, 100.0],
      [-4.0, 10.0, -3.0, 11.0],
      [-6.0, 50.0, -4.0, 52.0],
    ]),
    rectangles("Moor", 400_960, [
      [50.0, 0.0, 100.0, 100.0],
      [103.0, 10.0, 106.0, 13.0],
      [103.0, 50.0, 105.0, 55.0],
    ]),
  ]
}

// Checks that a picture has the size that it has without any option, and no new land. Returns how
// many pixels of land it has lost.
fn count_cleared(map: Drawing) -> Int {
  (before, after) = (draw(map.features, "--no-trade").grid, map.grid)
  expect (after.width, after.height) == (before.width, before.height)

  var lost = 0
  for pixel, label in before.labels {
    if label == water { expect after.labels[pixel] == water }
    if label != water and after.labels[pixel] == water { lost += 1 }
  }

  lost
}

test "--min-island clears the smaller islands before the quotas are worked out" with scenarios {
  map = draw(skerries(), "--min-island 10 --no-trade")
  expect count_cleared(map) == 14
  expect map.lines == [
    `Vale,601440,6006,5000,0,1006,"#e0a081","#804041"`,
    `Moor,400960,4004,5010,1006,0,"#80c1c0","#206180"`,
  ]
}

test "the land that's left is traded" with scenarios {
  map = draw(skerries(), "--min-island 10")
  expect count_cleared(map) == 14
  expect map.lines == [
    `Vale,601440,6006,6006,0,0,"#e0a081","#804041"`,
    `Moor,400960,4004,4004,0,0,"#80c1c0","#206180"`,
  ]
}

test "--min-island 1 clears nothing" with scenarios {
  map = draw(skerries(), "--min-island 1 --no-trade")
  expect count_cleared(map) == 0
  expect map.lines == [
    `Vale,601440,6014,5005,0,1009,"#e0a081","#804041"`,
    `Moor,400960,4010,5019,1009,0,"#80c1c0","#206180"`,
  ]
}

test "a shared island is measured whole, and an exclave isn't an island" with scenarios {
  vale = rectangles("Vale", 501_000, [
    [0.0, 0.0, 50.0, 100.0],
    [103.0, 10.0, 105.0, 13.0],
    [103.0, 50.0, 105.0, 52.0],
    [70.0, 70.0, 72.0, 72.0],
  ])
  moor = rectangles(
    "Moor",
    501_000,
    [[50.0, 0.0, 100.0, 100.0], [105.0, 10.0, 107.0, 13.0], [105.0, 50.0, 107.0, 52.0]],
    holes: [square(70.0, 70.0, 2.0)],
  )
  map = draw([vale, moor], "--min-island 10 --no-trade")
  expect count_cleared(map) == 8
  expect map.lines == [
    `Vale,501000,5006,5010,4,0,"#e0a081","#804041"`,
    `Moor,501000,5006,5002,0,4,"#80c1c0","#206180"`,
  ]
}

test "islands in a lake or at a corner are cleared, and a pier isn't" with scenarios {
  vale = rectangles(
    "Vale",
    500_000,
    [[0.0, 0.0, 50.0, 100.0], [23.0, 23.0, 26.0, 26.0], [-2.0, 40.0, 0.0, 41.0]],
    holes: [square(20.0, 20.0, 10.0)],
  )
  moor = rectangles("Moor", 492_700, [
    [50.0, 0.0, 100.0, 100.0],
    [103.0, 10.0, 105.0, 13.0],
    [105.0, 13.0, 107.0, 16.0],
    [100.0, 100.0, 102.0, 102.0],
  ])
  map = draw([vale, moor], "--min-island 10 --no-trade")
  expect count_cleared(map) == 25
  expect map.lines == [
    `Vale,500000,4987,4902,0,85,"#e0a081","#804041"`,
    `Moor,492700,4915,5000,85,0,"#80c1c0","#206180"`,
  ]
}

test "--min-island clears a coastal ward's rock" with scenarios {
  map = draw(land_and_port(), "--min-island 10")
  expect count_cleared(map) == 1
  expect map.lines == [
    `Land,200000,2001,2001,0,0,"#e0a081","#804041"`,
    `Port,50000,500,500,0,0,"#80c1c0","#206180"`,
  ]
}

test "the sheet goes by the land that's left" with scenarios {
  vale = rectangles("Vale", 700_000, [[0.0, 0.0, 60.0, 80.0]]).with_property("rate", "3")
  moor = rectangles("Moor", 300_000, [
    [60.0, 0.0, 100.0, 80.0],
    [110.0, 0.0, 130.0, 50.0],
    [110.0, 55.0, 150.0, 80.0],
  ]).with_property("rate", "5")
  map = draw([vale, moor], "--min-island 1001 --sheet sheet --shade rate")
  expect map.lines == [
    `Vale,700000,5600,5600,0,0,"#e0a081","#804041",1`,
    `Moor,300000,2400,2400,0,0,"#80c1c0","#206180",2`,
  ]

  sheet = map.sheet else panic("no sheet was saved")
  expect svg_reader.elements(sheet, "districts", "path").map(path => path.at("d").count("M"))
    == [1, 1]
  expect not sheet.contains("url(#hatch)")

  // This is the side of a square of 160 pixels.
  expect svg_reader.elements(sheet, "key", "rect")[2].at("width") == "12.64911"
  expect svg_reader.texts(sheet, "key").last() == "the area of 20,000 people"
}

test "no district is erased, however large --min-island is" with scenarios {
  country = rectangles("Country", 980_000, [[0.0, 0.0, 100.0, 100.0]])
  rocks = rectangles("Rocks", 1000, [[103.0, 10.0, 105.0, 12.0], [103.0, 20.0, 105.0, 23.0]])
  skerry = rectangles("Skerry", 20_000, [[103.0, 50.1, 105.0, 50.2]])
  size = each("10", "010", "10001", "99999999999999999999999")
  map = draw([country, rocks, skerry], "--min-island {size}")
  expect count_cleared(map) == 4
  expect map.lines == [
    `Country,980000,9797,10000,203,0,"#e0a081","#804041"`,
    `Rocks,1000,10,6,0,4,"#80c1c0","#206180"`,
    `Skerry,20000,200,1,0,199,"#e0c181","#806141"`,
  ]
}

test "--min-island takes only a whole number, 1 or more" with scenarios {
  size = each("0", "00", "-1", "-99999999999999999999999", "2.5", "10.0", "1e3", "ten", `""`)
  message = "--min-island has to be a whole number, 1 or more"
  expect_refusal(collection(skerries()), "--sheet sheet --min-island {size}", 2, message)
}
