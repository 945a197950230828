import ./grid { margin }
import ./png_reader
import ./sketch

test "outlines are drawn on the districts' own pixels" {
  grid = sketch.parse("AAAABBB AAAABBB AAAABBB AAAA...")
  paints = choose_paints(grid, 2)
  letters = Map.of_pairs([
    (paints[1].fill, "a"),
    (paints[1].outline, "A"),
    (paints[2].fill, "b"),
    (paints[2].outline, "B"),
    (water_color, "."),
  ])

  rows = png_reader.decode(draw(grid, paints))
  seen = rows[margin..margin + 4].map(row => {
    row[margin - 1..margin + 8].map(color => letters.get(color) else "?").join("")
  })

  expect seen == [".AAAABBB.", ".AaaAbbB.", ".AaaABBB.", ".AAAA...."]
}

test "neighbors get different hues, even when their turns coincide" {
  chosen = choose_hues(sketch.parse("AI.B.C.D.E.F.G.H"), 9)
  expect chosen == [0, 1, 2, 3, 4, 5, 6, 7, 1]
}
