# Reviews

## 2027-01-09, at a62e795: two bugs
Rectangles are given as west, south, east, north, and runs have no options unless they're named.

### Bugs, worst first
**1. A skerry takes a coastal ward off the mainland and puts it out at sea.**
- Input: Land (0, 0, 50, 50) has 200,000 people. Port has 50,000, and is a MultiPolygon of a
  waterfront (50, 20, 50.4, 30) and a rock (55.4, 25.4, 55.6, 25.6).
- Right answer: Port is on the mainland with its quota of 500, and Land has 2,001. That's what the
  program gives if the rock is left out. The waterfront is 99% of Port's area, and borders Land for
  10 pixels, so this isn't the short border that README.md warns of.
- What it did: Port is 1 pixel, on the rock, and touches nobody. Land has 2,500. It exits with 0, and
  the table shows the shortfall of 499. `--min-island 10` gives the same table, so the speck stays
  and a fifth of the people are shown as that speck.
- Why it's wrong: this is the harm that rules 7 and 8 are there to prevent. Rule 8's wording misses
  it, since the rock covers a pixel's center, and the waterfront doesn't. But the owner's ticket
  "Mend stranded wards" calls a coastal ward at sea a fault, and their files "include every skerry".
- How often: I drew 300 straight coasts at random slants, each with ten wards about a pixel wide.
  With a rock a fifth of a pixel wide for each ward, and `--min-island 10`, 30 maps had a ward that
  ended under 20 pixels, for a quota of about 200. Without the rocks, none did.

**2. One district pays the whole of its empty neighbors' surplus, on a plain square.**
- Input:

  | District | Rectangle | People | Quota | It gave | A possible map |
  |-|-|-:|-:|-:|-:|
  | A | 35, 0, 100, 100 | 10,000 | 103 | **60** | 96 |
  | B | 0, 35, 15, 100 | 10,000 | 103 | 104 | 95 |
  | C | 0, 0, 15, 30 | 6,000 | 62 | 63 | 57 |
  | D | 0, 30, 15, 35 | 50,000 | 516 | 515 | 478 |
  | E | 15, 0, 30, 100 | 0 | 0 | 24 | 29 |
  | F | 30, 0, 35, 100 | 0 | 0 | 18 | 29 |

- Right answer: A has about 96 pixels. By rule 9 it ends no more than a twentieth below its share of
  the land that's left, unless the coast or the contacts prevent that. They don't: I drew the last
  column's map on the same 28 by 28 pixels, and it has the same contacts, with each district in one
  piece. A has the three eastern columns and 12 pixels of the next, and F and E are lines beside it.
- What it did: A is 38% below its share, while B and C are over their full quotas. The input in
  reverse order gives the same areas. There's no island or ragged cape here.
- Another: A (0, 0, 45, 100) has 20,000 people, B (45, 0, 100, 90) none, C (45, 90, 60, 100) none,
  D (80, 90, 85, 100) 500,000, E (85, 90, 100, 100) none, F (60, 90, 65, 100) 6,000 and
  G (65, 90, 80, 100) none. A ends at 167 of 203 and F at 50 of 61, while D has 5,058 of 5,065. I
  didn't draw a better map for this one.
- How often: the twentieth was missed in 7 of 12,000 squares that were cut into rectangles, and in 1
  of 3,000 that were cut into other cells. About a quarter of their districts were empty.

### Known gaps that could hurt, for the owner to decide
In the first three, Land is as in bug 1.
- **A district that has only skerries keeps a speck, with no warning.** Give one 50,000 people, on
  (55, 25, 57, 27) and (60, 25, 63, 26). Under `--min-island 10` it keeps 4 pixels, for a quota of
  501. This is the open question in NOTES.md.
- **A ward whose border is shorter than a pixel can be stranded.** One of 50,000 people at Land's
  corner had a pixel that met the coast only at a corner, and stayed at 1 of its 500.
- **`--min-island` clears a real peninsula if its isthmus misses the pixels' centers.** A cape of 9
  pixels, on an isthmus a fifth of a pixel wide, goes under `--min-island 20`. If the cape is a
  district of its own, it stays at 9 pixels, for a quota of 502.
- **An island far from its quota stays so.** One with a quota of 8,000 kept its 2,401 pixels.
- **Tiny wards on a maze of islands are slow, and stay specks.** A map of 34 districts and 6,806 land
  pixels took 37 s, and left a ward at 1 pixel of its 1,498.
- **If the picture can't be saved, the new sheet has been saved already.** The run exits with 2, but
  the sheet may then be of a different map from an older picture and table.

### What I tried, and found nothing else in
- Over 2,500 random maps with overlaps, many pieces, lakes, tiny wards and empty districts, with
  `--min-island`, `--sheet` and `--shade`. The checkers in test/ compared the areas, quotas, islands,
  contacts, numbers of pieces and sheets. None panicked.
- Gaps between simplified borders, rings within rings, long thin countries, crowded coastal cities,
  crossed rings, and a city behind a neck of 2 pixels, which met its quotas.
- Input that's cut short, doubled or not UTF-8, repeated keys and features, odd names and numbers,
  markup in names, and the edges of `--min-island`, `--breaks` and `--people-per-pixel`.
- Outputs that reach the input or each other through links, a piped input, and a full disk for the
  table.
- 300,000 skerries (5 s) and a picture of 140 million pixels (5 to 12 s). Under `--no-trade`, 65,026
  districts (4 s) and a picture of 970 million pixels (4 s).

I read the code for `--degrees` but didn't run it, and didn't look at a sheet in a viewer.

## 2027-01-09, at 2ae1b47: three more bugs
This review looked where the one above didn't, and the program is the same. Rectangles are given in
the same way.

### Bugs, worst first
**1. A city doesn't grow at all if its districts have quotas of under 25.** That's any file of
census tracts with under 2,500 people each, at the default scale.
- Input: a square from 0 to 160, cut into 40 by 40 rectangles of 1,600 people each. From west to
  east, ten columns are 7 wide, twenty are 1 wide, and ten are 7 wide. The rows are cut alike.
- Right answer: each district has its quota of 16, or nearly. Even squares of 4 by 4 pixels have
  exactly the coast and the contacts of the `--no-trade` picture.
- What it did: all 400 districts of the city stay at 1 pixel, so a quarter of the people have under
  2% of the land. Another district ends at 85 pixels, and 24% of the land is left as surplus. It
  exits with 0, and the table shows the shortfalls. With `--people-per-pixel 64`, which makes the
  quotas 25, every district is exact.
- It isn't only grids. I cut a square into 2,000 irregular cells, half of them in one city. With
  2,400 people each, 828 end at 1 pixel, and 40% of the land is surplus. With 2,500 each, none does,
  and 1% is surplus.
- Why it's wrong: rules 7 and 9 don't cover such small quotas, and README.md allows for some surplus.
  But it also says that "the wards of a crowded city grow into rounded patches, even if they start at
  one pixel", and its table leaves 0.6% for districts of about this size. A map on which the city
  stays a speck is the one that SPEC.md sets out to replace.

**2. A country of 35,000 tracts with cities takes a quarter of an hour or more.**
- Input: 187 by 187 rectangles of 1,600 people each. The lines between them, both ways, are at
  sinh(3 × (2i / 187 − 1)) for i from 0 to 187, so the middle ones are a tenth as wide as the outer.
- Right answer: about a minute. README.md gives 40 s for 65,535 districts on nearly three times the
  land, and a checkerboard of that many took 30 s here. It warns of slowness only where the coast
  holds a city, or on a maze of islands. This is a plain square, with the city in its middle.
- What it did: 14.5 minutes, with nothing printed meanwhile, for a picture of 764 by 764. It then
  left 34% of the land as surplus, as in bug 1, though even squares would again be exact.
- Raising the quotas isn't a way around it: I stopped `--people-per-pixel 50` after 9 minutes.
- Another: 35,000 uneven rectangles with 58 million people, 70% of them in twelve cities, took 25
  minutes, and 21,590 ended at 1 pixel. The same people in 7,000 rectangles took 103 s.

**3. Water appears along a slanting border, in the middle of solid land.**
- Input: three districts that fill a square, with no gap between them.

  | District | Corners | People |
  |-|-|-:|
  | A | (0, 100), (100, 0), (0, 0) | 500,000 |
  | B | (0, 100), (81, 19), (81, 100) | 250,000 |
  | C | (81, 19), (100, 0), (100, 100), (81, 100) | 250,000 |

- Right answer: 10,000 land pixels, and quotas of 5,000, 2,500 and 2,500. That's what the program
  gives if (81, 19) is also listed among A's corners, which doesn't change A's shape.
- What it did: 7 pixels on the diagonal are white, with or without `--no-trade`, and the quotas are
  4,997, 2,498 and 2,498. That breaks rule 6, "land stays land".
- Worse: make the square 1 wide, and put that corner at (0.934, 0.066). Then 86 of the diagonal's
  100 pixels are water, and the traded map has a white crack across it, even through one district.
- How often: 73 of the 99 whole-number places for that corner gave some water. But the border has to
  run through pixels' centers, so this is likely in a drawn or schematic map, and not a surveyed one.

### More gaps that could hurt, for the owner to decide
- **Two ponds can hold half of an inland city at 1 pixel each.** Land (0, 0, 100, 100) has 2,590,000
  people, and a hole at (40, 40, 43.5, 43.5). That holds 7 by 7 square wards of 30,000, but the
  second and sixth on the diagonal are left out as ponds. Then 23 of the 47 stay at 1 pixel, for a
  quota of 300. The contacts seem to force it, so I don't count it against rule 7, but README.md
  gives no warning of ponds or rivers. With `--people-per-pixel 25`, each is within a pixel. Wards
  also stayed specks in 6 of 60 irregular cities with ponds, and at least 2 of 60 with a river.
- **Under `--degrees`, one far rock changes the whole country's shape.** (6, 58, 14, 62), with a
  million people, is drawn 100 by 100 pixels. Give it a rock at (3.3, -54.45, 3.4, -54.4), as Norway
  has, and it's 141 by 71. That's under `--no-trade`, which promises "real shapes", and with
  `--min-island 10`, which clears the rock.
- **Under `--degrees`, northern islands are too large, and trading can't mend that.** The islands
  (0, 59, 4, 61) and (0, 9, 2.03, 11) have the same real area. With 500,000 people each, they get
  6,656 and 3,339 pixels.
- **A district with many lakes can't shrink to its quota.** One at (0, 0, 80, 100), with 200,000
  people and 64 evenly spread lakes of 3 by 3, is beside a city of 9,800,000 at (80, 0, 100, 100).
  It keeps 4,425 pixels, for a quota of 2,001. With nine such lakes it's exact.
- **The picture is saved over any file but the input.** So `cartogram *.geojson`, in a folder with
  two of them, replaces the second with a PNG, and exits with 0.

### What I tried, and found nothing else in
- `--degrees` across the 180th meridian, with longitudes from 0 to 360, at a pole, and with overseas
  territories that make a picture of 110 million pixels (9 s).
- Rule 8, against a checker of my own, on 20,000 maps of slivers, chains and two-part wards.
- Up to 2,000 maps of districts that share two to four islands, against the best possible shares. No
  district was a tenth short, and trading never raised the total surplus.
- Rule 7 on 300 inland cities without water, of grids, rings and irregular cells, some with parks or
  very uneven wards, and on about 100 grids with a single pond. All were within the tenth.
- Sheets with huge, tiny and negative-zero values, classes with no people, very long, right-to-left
  and emoji names, and oddly written breaks. Also a byte order mark, and `-` as a file's name.

There's no SVG viewer on this machine, so a sheet still hasn't been looked at in one.
