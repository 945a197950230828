// Where a district that's too small for a pixel is put.
import server/scenarios
import ../features { feature, rectangles }
import ../figures { parse_ring }
import ../main { draw, land_and_port }

test "a harbor that covers no pixel's center is put on its coast" with scenarios {
  country = rectangles("Country", 980_000, [[0.0, 0.0, 100.0, 100.0]])
  expect draw([country, rectangles("Harbor", 20_000, [[100.0, 50.1, 104.0, 50.3]])]).lines == [
    `Country,980000,9801,9801,0,0,"#e0a081","#804041"`,
    `Harbor,20000,200,200,0,0,"#80c1c0","#206180"`,
  ]
}

test "a pier reaches the coast through another that comes later in the input" with scenarios {
  outer = rectangles("Outer Pier", 20_000, [[106.0, 50.1, 112.0, 50.2]])
  inner = rectangles("Inner Pier", 20_000, [[100.0, 50.1, 106.0, 50.2]])
  expect draw([outer, inner, rectangles("Country", 960_000, [[0.0, 0.0, 100.0, 100.0]])]).lines == [
    `Outer Pier,20000,200,200,0,0,"#e0a081","#804041"`,
    `Inner Pier,20000,200,200,0,0,"#80c1c0","#206180"`,
    `Country,960000,9602,9602,0,0,"#e0c181","#806141"`,
  ]
}

test "a quay is put on the island that it borders, though the mainland is nearer" with scenarios {
  mainland = rectangles("Mainland", 900_000, [[0.0, 0.0, 90.0, 100.0]])
  isle = rectangles("Isle", 80_000, [[100.0, 0.0, 110.0, 100.0]])
  quay = parse_ring("91,50.15 92,50.1 100,50.1 100,50.3 92,50.3 91,50.25 91,50.15")
  expect draw([mainland, isle, feature("Quay", 20_000, quay)]).lines == [
    `Mainland,900000,9001,9000,0,1,"#e0a081","#804041"`,
    `Isle,80000,800,801,1,0,"#80c1c0","#206180"`,
    `Quay,20000,200,200,0,0,"#e0c181","#806141"`,
  ]
}

test "a real islet stays an islet" with scenarios {
  country = rectangles("Country", 980_000, [[0.0, 0.0, 100.0, 100.0]])
  expect draw([country, rectangles("Skerry", 20_000, [[102.0, 50.1, 104.0, 50.3]])]).lines == [
    `Country,980000,9801,10000,199,0,"#e0a081","#804041"`,
    `Skerry,20000,200,1,0,199,"#80c1c0","#206180"`,
  ]
}

test "a rock doesn't put a coastal ward out at sea" with scenarios {
  expect draw(land_and_port()).lines == [
    `Land,200000,2002,2002,0,0,"#e0a081","#804041"`,
    `Port,50000,500,500,0,0,"#80c1c0","#206180"`,
  ]

  country = rectangles("Country", 980_000, [[0.0, 0.0, 100.0, 100.0]])
  harbor = rectangles("Harbor", 20_000, [[100.0, 50.1, 100.3, 50.3], [104.0, 50.0, 105.0, 51.0]])
  expect draw([country, harbor]).lines == [
    `Country,980000,9802,9802,0,0,"#e0a081","#804041"`,
    `Harbor,20000,200,200,0,0,"#80c1c0","#206180"`,
  ]
}
