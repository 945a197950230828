// The SVG sheet, with its labels and its shading.
import server/scenarios { run_command }
import ../features { Feature, band, collection, rectangles }
import ../figures { square }
import ../main { Drawing, draw, expect_refusal, header, with_input }
import ../svg_reader

// Checks that the picture is the one that's saved without a sheet, and returns the sheet.
fn sheet_of(map: Drawing) -> Text {
  expect map.png == draw(map.features, if map.is_traded { "" } else { "--no-trade" }).png
  map.sheet else panic("no sheet was saved")
}

// Each row is a name, a population, the west and east of a band 100 units high, and the JSON of a
// rate, or "" to leave that out.
fn bands(rows: [(Str, Int, Int, Int, Str)]) -> List<Feature> {
  rows.map(((name, population, west, east, rate)) => {
    district = band(name, population, west, east)
    if rate == "" { district } else { district.with_property("rate", rate) }
  })
}

fn vale_and_moor(rate: Str) -> Text {
  collection(bands([("Vale", 600_000, 0, 50, "3"), ("Moor", 400_000, 50, 100, rate)]))
}

test "a sheet has a path for each district, with its pieces and holes" with scenarios {
  ayr = rectangles(
    "Ayr & <Bute>",
    700_000,
    [[0.0, 0.0, 90.0, 100.0], [95.0, 0.0, 105.0, 100.0]],
    holes: [square(40.0, 40.0, 10.0)],
  )
  map = draw([ayr, rectangles("Århus", 300_000, [[40.0, 40.0, 50.0, 50.0]])], "--sheet sheet")
  expect map.lines == [
    `Ayr & <Bute>,700000,7000,7000,0,0,"#e0a081","#804041"`,
    `Århus,300000,3000,3000,0,0,"#80c1c0","#206180"`,
  ]

  sheet = sheet_of(map)
  expect svg_reader.elements(sheet, "districts", "path").map(path => path.at("d").count("M"))
    == [3, 1]
  expect svg_reader.fills(sheet, "districts", "path") == ["#e0a081", "#80c1c0"]
  expect svg_reader.tooltips(sheet)
    == ["Ayr &amp; &lt;Bute&gt;: 700,000 people", "Århus: 300,000 people"]
  expect svg_reader.texts(sheet, "labels") == ["Ayr &amp; &lt;Bute&gt;", "Århus"]
}

test "a name that doesn't fit is listed by number, and a note counts the rest" with scenarios {
  districts = bands([
    ("Moor", 970_000, 0, 97, ""),
    ("Long Thin Valley", 20_000, 97, 99, ""),
    ("Ditch", 10_000, 99, 100, ""),
  ])

  rock = rectangles("Rock", 100, [[102.0, 0.0, 103.0, 1.0]])
  sheet = sheet_of(draw(districts + [rock], "--sheet sheet --no-trade"))
  labels = svg_reader.elements(sheet, "labels", "text")
  expect labels.map(label => "{label.text} {label.at("font-style")}")
    == ["Moor normal", "2 italic", "3 italic"]
  expect svg_reader.texts(sheet, "key") == [
    "1 district has no room for a label.",
    "Numbers in italics:",
    "2 Long Thin Valley",
    "3 Ditch",
  ]
}

test "given breaks sort the districts into classes" with scenarios {
  features = bands([
    ("Fell", 100_000, 0, 20, "-3.5"),
    ("Moor", 150_000, 20, 30, "-2"),
    ("Vale", 250_000, 30, 50, "4.49"),
    ("Port", 200_000, 50, 60, "4.5"),
    ("Fen", 200_000, 60, 80, "null"),
    ("Wold", 100_000, 80, 100, ""),
  ])

  map = draw(features, "--sheet sheet --shade rate --breaks -2,0,4.5")
  expect map.lines == [
    `Fell,100000,1000,1000,0,0,"#e0a081","#804041",1`,
    `Moor,150000,1500,1500,0,0,"#80c1c0","#206180",2`,
    `Vale,250000,2500,2500,0,0,"#e0c181","#806141",3`,
    `Port,200000,2000,2000,0,0,"#a1a0c0","#414080",4`,
    `Fen,200000,2000,2000,0,0,"#a1c081","#416041",`,
    `Wold,100000,1000,1000,0,0,"#e1a1c0","#814180",`,
  ]

  sheet = sheet_of(map)
  expect svg_reader.fills(sheet, "districts", "path")
    == ["#d2e6fa", "#92b6da", "#5286ba", "#12569a", "#bebebe", "#bebebe"]
  expect svg_reader.tooltips(sheet)[2] == "Vale: 250,000 people, rate: 4.49"
  expect svg_reader.tooltips(sheet)[4] == "Fen: 200,000 people, rate: no data"
  expect svg_reader.fills(sheet, "labels", "text")
    == ["#000000", "#000000", "#000000", "#ffffff", "#000000", "#000000"]
  expect svg_reader.fills(sheet, "key", "rect")
    == ["#d2e6fa", "#92b6da", "#5286ba", "#12569a", "#bebebe", "none"]
  expect svg_reader.texts(sheet, "key") == [
    "rate",
    "under -2: 100,000 people",
    "-2 to under 0: 150,000 people",
    "0 to under 4.5: 250,000 people",
    "4.5 or more: 200,000 people",
    "no data: 300,000 people",
    "the area of 20,000 people",
  ]
}

test "without breaks, classes hold about equal numbers of people" with scenarios {
  features = bands([
    ("A", 250_000, 0, 20, "10"),
    ("B", 60_000, 20, 30, "3.25"),
    ("C", 120_000, 30, 40, "1.5"),
    ("D", 200_000, 40, 60, "null"),
    ("E", 180_000, 60, 70, "12"),
    ("F", 80_000, 70, 80, "2"),
    ("G", 40_000, 80, 90, "7"),
    ("H", 70_000, 90, 100, "3.25"),
  ])

  map = draw(features, "--sheet sheet --shade rate")
  expect map.lines == [
    `A,250000,2500,2500,0,0,"#e0a081","#804041",4`,
    `B,60000,600,600,0,0,"#80c1c0","#206180",2`,
    `C,120000,1200,1200,0,0,"#e0c181","#806141",1`,
    `D,200000,2000,2000,0,0,"#a1a0c0","#414080",`,
    `E,180000,1800,1800,0,0,"#a1c081","#416041",5`,
    `F,80000,800,800,0,0,"#e1a1c0","#814180",2`,
    `G,40000,400,400,0,0,"#c1e181","#618141",3`,
    `H,70000,700,700,0,0,"#80a0c2","#204082",2`,
  ]

  _ = sheet_of(map)
}

test "a city with most of the people leaves two classes, under --no-trade" with scenarios {
  features = bands([
    ("Fell", 50_000, 0, 25, "1"),
    ("Moor", 50_000, 25, 50, "2"),
    ("Vale", 50_000, 50, 75, "3"),
    ("City", 850_000, 75, 100, "4"),
  ])

  map = draw(features, "--sheet sheet --shade rate --no-trade")
  expect map.lines == [
    `Fell,50000,500,2500,2000,0,"#e0a081","#804041",1`,
    `Moor,50000,500,2500,2000,0,"#80c1c0","#206180",1`,
    `Vale,50000,500,2500,2000,0,"#e0c181","#806141",1`,
    `City,850000,8500,2500,0,6000,"#a1a0c0","#414080",2`,
  ]

  sheet = sheet_of(map)
  expect not sheet.contains("url(#hatch)")
  expect svg_reader.texts(sheet, "key")
    == ["rate", "under 4: 150,000 people", "4 or more: 850,000 people"]
}

test "a crowded isle is hatched, and equal values are one class" with scenarios {
  map = draw(
    bands([("Mainland", 850_000, 0, 90, "6"), ("Isle", 150_000, 100, 110, "6.0")]),
    "--sheet sheet --shade rate",
  )
  expect map.lines == [
    `Mainland,850000,8500,9000,500,0,"#e0a081","#804041",1`,
    `Isle,150000,1500,1000,0,500,"#80c1c0","#206180",1`,
  ]

  sheet = sheet_of(map)
  expect svg_reader.elements(sheet, "hatching", "path").map(path => path.at("d"))
    == [svg_reader.elements(sheet, "districts", "path")[1].at("d")]
  expect svg_reader.texts(sheet, "key")
    == ["rate", "exactly 6: 1,000,000 people", "hatched: not to scale", "the area of 20,000 people"]
  expect svg_reader.elements(sheet, "key", "rect")[2].at("width") == "14.14214"
}

test "the table has a last column only under --shade, and no other value is read" with scenarios {
  with_input(vale_and_moor(`"high"`), () => {
    expect run_command("in out --sheet sheet").stdout.lines()[0] == header
    expect run_command("in out --sheet sheet --shade population").stdout.lines()[0]
      == header + ",class"
  })
}

test "values that can't be shaded are refused" with scenarios {
  (rate, property, message) = each(
    (`"4.5"`, "rate", "the rate of Moor has to be a number or null"),
    ("5", "rat", "no district has a value for rat"),
  )

  expect_refusal(vale_and_moor(rate), "--sheet sheet --shade {property}", 1, message)
}

test "options that don't go together are refused, and so are bad breaks" with scenarios {
  (options, message) = each(
    ("--shade rate", "--shade needs --sheet"),
    ("--breaks 1", "--breaks needs --shade"),
    ("--sheet sheet --breaks 1", "--breaks needs --shade"),
    (
      "--sheet sheet --shade rate --breaks 2,4,4",
      "--breaks has to be one to eight strictly rising numbers, such as -2,0,4.5",
    ),
  )

  expect_refusal(vale_and_moor("5"), options, 2, message)
}
