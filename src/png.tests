import ./png_reader

fn round_trip(rows: [List<Color>]) -> List<List<Color>> {
  file =
    encode(u32(rows[0].size), u32(rows.size), (row, edit colors) => colors.copy_from(rows[row]))
  png_reader.decode(file)
}

test "a run of any length reads back" {
  row = List.filled(each(1..=200), Color(0x8f90ff)) + [0x000102]
  expect round_trip([row, row.reversed()]) == [row, row.reversed()]
}

test "any colors read back" (runs: List<(u32, u8)>) {
  row: List<Color> = [0] + runs.flat_map(((color, count)) => List.filled(count, color >> 8))
  expect round_trip([row]) == [row]
}

test "a flat picture is small" {
  expect encode(1000, 100, (_, edit colors) => colors.fill(0xffffff)).size < 3000
}
