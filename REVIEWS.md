# Reviews

## 2027-01-09, at a62e795: two bugs
Rectangles are given as west, south, east, north, and runs have no options unless they're named.

### Bugs, worst first
**1. A skerry takes a coastal ward off the mainland and puts it out at sea.**
- Input: Land (0, 0, 50, 50) has 200,000 people. Port has 50,000, and is a MultiPolygon of a
  waterfront (50, 20, 50.4, 30) and a rock (55.4, 25.4, 55.6, 25.6).
- Right answer: Port is on the mainland with its quota of 500, and Land has 2,001. That's what the
  program gives if the rock is left out. The waterfront is 99% of Port's area, and borders Land for
  10 pixels, so this isn't the short border that README.md warns of.
- What it did: Port is 1 pixel, on the rock, and touches nobody. Land has 2,500. It exits with 0, and
  the table shows the shortfall of 499. `--min-island 10` gives the same table, so the speck stays
  and a fifth of the people are shown as that speck.
- Why it's wrong: this is the harm that rules 7 and 8 are there to prevent. Rule 8's wording misses
  it, since the rock covers a pixel's center, and the waterfront doesn't. But the owner's ticket
  "Mend stranded wards" calls a coastal ward at sea a fault, and their files "include every skerry".
- How often: I drew 300 straight coasts at random slants, each with ten wards about a pixel wide.
  With a rock a fifth of a pixel wide for each ward, and `--min-island 10`, 30 maps had a ward that
  ended under 20 pixels, for a quota of about 200. Without the rocks, none did.

**2. One district pays the whole of its empty neighbors' surplus, on a plain square.**
- Input:

  | District | Rectangle | People | Quota | It gave | A possible map |
  |-|-|-:|-:|-:|-:|
  | A | 35, 0, 100, 100 | 10,000 | 103 | **60** | 96 |
  | B | 0, 35, 15, 100 | 10,000 | 103 | 104 | 95 |
  | C | 0, 0, 15, 30 | 6,000 | 62 | 63 | 57 |
  | D | 0, 30, 15, 35 | 50,000 | 516 | 515 | 478 |
  | E | 15, 0, 30, 100 | 0 | 0 | 24 | 29 |
  | F | 30, 0, 35, 100 | 0 | 0 | 18 | 29 |

- Right answer: A has about 96 pixels. By rule 9 it ends no more than a twentieth below its share of
  the land that's left, unless the coast or the contacts prevent that. They don't: I drew the last
  column's map on the same 28 by 28 pixels, and it has the same contacts, with each district in one
  piece. A has the three eastern columns and 12 pixels of the next, and F and E are lines beside it.
- What it did: A is 38% below its share, while B and C are over their full quotas. The input in
  reverse order gives the same areas. There's no island or ragged cape here.
- Another: A (0, 0, 45, 100) has 20,000 people, B (45, 0, 100, 90) none, C (45, 90, 60, 100) none,
  D (80, 90, 85, 100) 500,000, E (85, 90, 100, 100) none, F (60, 90, 65, 100) 6,000 and
  G (65, 90, 80, 100) none. A ends at 167 of 203 and F at 50 of 61, while D has 5,058 of 5,065. I
  didn't draw a better map for this one.
- How often: the twentieth was missed in 7 of 12,000 squares that were cut into rectangles, and in 1
  of 3,000 that were cut into other cells. About a quarter of their districts were empty.

### Known gaps that could hurt, for the owner to decide
In the first three, Land is as in bug 1.
- **A district that has only skerries keeps a speck, with no warning.** Give one 50,000 people, on
  (55, 25, 57, 27) and (60, 25, 63, 26). Under `--min-island 10` it keeps 4 pixels, for a quota of
  501. This is the open question in NOTES.md.
- **A ward whose border is shorter than a pixel can be stranded.** One of 50,000 people at Land's
  corner had a pixel that met the coast only at a corner, and stayed at 1 of its 500.
- **`--min-island` clears a real peninsula if its isthmus misses the pixels' centers.** A cape of 9
  pixels, on an isthmus a fifth of a pixel wide, goes under `--min-island 20`. If the cape is a
  district of its own, it stays at 9 pixels, for a quota of 502.
- **An island far from its quota stays so.** One with a quota of 8,000 kept its 2,401 pixels.
- **Tiny wards on a maze of islands are slow, and stay specks.** A map of 34 districts and 6,806 land
  pixels took 37 s, and left a ward at 1 pixel of its 1,498.
- **If the picture can't be saved, the new sheet has been saved already.** The run exits with 2, but
  the sheet may then be of a different map from an older picture and table.

### What I tried, and found nothing else in
- Over 2,500 random maps with overlaps, many pieces, lakes, tiny wards and empty districts, with
  `--min-island`, `--sheet` and `--shade`. The checkers in test/ compared the areas, quotas, islands,
  contacts, numbers of pieces and sheets. None panicked.
- Gaps between simplified borders, rings within rings, long thin countries, crowded coastal cities,
  crossed rings, and a city behind a neck of 2 pixels, which met its quotas.
- Input that's cut short, doubled or not UTF-8, repeated keys and features, odd names and numbers,
  markup in names, and the edges of `--min-island`, `--breaks` and `--people-per-pixel`.
- Outputs that reach the input or each other through links, a piped input, and a full disk for the
  table.
- 300,000 skerries (5 s) and a picture of 140 million pixels (5 to 12 s). Under `--no-trade`, 65,026
  districts (4 s) and a picture of 970 million pixels (4 s).

I read the code for `--degrees` but didn't run it, and didn't look at a sheet in a viewer.
