// The files that the command names, and what it refuses to save over.
import server/scenarios { CommandResult, check_all_or_nothing, read_file_bytes, run_command }
import ../features { band, collection }
import ../main { expect_refusal, refusal, town_and_moor, with_files, with_input }

fn overwrite_refusal(name: Str) -> CommandResult {
  refusal(2, "won't save a map as {name}, since that's a name for districts")
}

type Stem = Int where 0 <= it <= 4
type Ending = Int where 0 <= it <= 6

test "a wrong command line is refused" with scenarios {
  with_input(collection(town_and_moor()), () => {
    expect run_command("x out") == refusal(2, `"x": no such file or folder`)
    expect run_command("in x/out") == refusal(2, `"x/out": no such file or folder`)
    expect run_command("in in") == refusal(2, "the picture would overwrite the districts")
    for scale in ["0", "-1", "inf", "nan", "many"] {
      expect run_command("in out --people-per-pixel={scale}").exit_code == 2
    }
  })
}

test "whatever fails, the picture is saved whole or not at all" with scenarios {
  with_input(collection(town_and_moor()), () => check_all_or_nothing("in out"))
}

test "a sheet that's another file, or can't be saved, is refused" with scenarios {
  (path, message) = each(
    ("in", "--sheet would overwrite the districts"),
    ("out", "--sheet would overwrite the picture"),
    ("./out", "--sheet would overwrite the picture"),
    ("x/sheet", `"x/sheet": no such file or folder`),
  )

  expect_refusal(collection(town_and_moor()), "--sheet {path}", 2, message)
}

test "a sheet isn't saved under a boundary file's name, in capitals or not" with scenarios {
  features = [
    band("West", 100_000, 0, 20),
    band("Middle", 100_000, 20, 50),
    band("East", 100_000, 50, 100),
  ]
  with_input(collection(features), () => {
    expect run_command("in map.png --sheet Map.JSON") == overwrite_refusal("Map.JSON")
    expect read_file_bytes("map.png") is none and read_file_bytes("Map.JSON") is none
  })
}

test "a second boundary file isn't taken for the picture" with scenarios {
  north = collection([band("Vale", 600_000, 0, 50), band("Moor", 400_000, 50, 100)])
  south = collection([band("Fen", 300_000, 0, 50), band("Wold", 700_000, 50, 100)])
  with_files([("north.geojson", north.bytes), ("south.geojson", south.bytes)], () => {
    expect run_command("north.geojson south.geojson") == overwrite_refusal("south.geojson")
    expect run_command("south.geojson map.png").stdout.lines()[1..] == [
      `Fen,300000,3000,3000,0,0,"#e0a081","#804041"`,
      `Wold,700000,7000,7000,0,0,"#80c1c0","#206180"`,
    ]
  })
}

// Each bit of `capitals` is for one letter of the name's ending.
test "a map is saved under any name but a boundary file's" (
  stem: Stem,
  ending: Ending,
  capitals: u8,
  is_sheet: Bool,
  exists: Bool,
) with scenarios {
  is_kept = ending < 2
  var name: Text = ["south", "", "a.png", "b.json", "Århus"][stem]
  for i, letter in [
    ".geojson", ".json", "json", ".json.png", ".jsonl", ".svg", ".png",
  ][ending].bytes {
    name.push_char(Char(if (capitals >> (i % 8)) & 1 == 1 { letter.upper_ascii() } else { letter }))
  }

  with_input(collection(town_and_moor()), () => {
    if exists { scenarios.write_file(name, "old") }
    before = read_file_bytes(name)
    run = run_command(if is_sheet { "in out --sheet {name}" } else { "in {name} --sheet sheet" })
    after = read_file_bytes(name)
    if is_kept {
      expect run == overwrite_refusal(name) and after == before
      expect read_file_bytes("out") is none and read_file_bytes("sheet") is none
    } else {
      expect run.exit_code == 0 and after != before
    }
  })
}
