import ./grid { Label }
import ./plain

type Owner = Label where it <= 3

test "pieces are counted as a plain flood fill counts them" (labels: [Owner; 25]) {
  var grid = Grid.new(5, 5)
  for place, label in labels { grid.labels[grid.pixel_at(place % 5, place / 5)] = label }
  expect count_all(grid, name_all(grid), 3)[1..]
    == [1, 2, 3].map(label => plain.pieces(grid, Label(label)))
}
