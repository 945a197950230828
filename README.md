# One Pixel per Hundred People

An ordinary map makes a large, empty district look more important than a small, crowded one.
`cartogram` draws a map in which area stands for people instead. You give it each district's
boundary and population, and it saves a picture and prints a table of how near each area came.

It first draws the districts in their real shapes, with about one pixel of land for every hundred
people. Each district gets a *quota*, which is its share of those pixels. The districts then trade
pixels along their borders until their areas match their quotas. No trade splits a district, erases
one, changes which ones touch or moves the coast.

## A first map
Run these commands in the project's folder. They build the program, and draw a square country in
which a narrow town has three times as many people as the moor beside it.

```sh
stet build -o tmp/cartogram
cat > tmp/districts.geojson <<'END'
{"type": "FeatureCollection", "features": [
  {"type": "Feature", "properties": {"name": "Town", "population": 750000},
   "geometry": {"type": "Polygon", "coordinates": [[[0,0], [2,0], [2,10], [0,10], [0,0]]]}},
  {"type": "Feature", "properties": {"name": "Moor", "population": 250000},
   "geometry": {"type": "Polygon", "coordinates": [[[2,0], [10,0], [10,10], [2,10], [2,0]]]}}
]}
END
tmp/cartogram tmp/districts.geojson tmp/map.png
```

The last command saves the picture as tmp/map.png, and prints this table. The town started with a
fifth of the land, and now has three quarters of it.

```csv
district,population,quota,pixels,surplus,shortfall,fill,outline
Town,750000,7500,7500,0,0,"#e0a081","#804041"
Moor,250000,2500,2500,0,0,"#80c1c0","#206180"
```

To try a larger map, invent a country of 400 districts, and also save it as a labeled sheet:

    python3 test/invent_country.py 400 60000000 > tmp/country.geojson
    tmp/cartogram tmp/country.geojson tmp/map.png --sheet tmp/map.svg --shade population > tmp/areas.csv

## Running it
    cartogram DISTRICTS PICTURE [options]

The input is a GeoJSON FeatureCollection of Polygons and MultiPolygons, each with a `name` and a
`population` among its properties. If its coordinates are longitudes and latitudes, add `--degrees`.
There may be up to 65,535 districts, and up to 2^30 pixels in the picture.

| Option | What it does |
|-|-|
| `--people-per-pixel N` | Scales the map so that a pixel stands for about N people, and not 100 |
| `--name PROPERTY`, `--population PROPERTY` | Reads other properties |
| `--degrees` | Takes the coordinates as longitudes and latitudes, and not as a plane |
| `--no-trade` | Draws the districts in their real shapes |
| `--min-island N` | Turns islands of fewer than N pixels into water. N is a whole number, 1 or more |
| `--sheet MAP.svg` | Also saves the map as an SVG sheet, with labels, tooltips and a key |
| `--shade PROPERTY` | Colors the sheet by the classes of that property, from light to dark blue |
| `--breaks -2,0,4.5` | Begins a class at each of one to eight rising numbers |

The table has a row for each district, in the input's order. Its `surplus` is how many pixels the
district has over its quota, and its `shortfall` is how many it has under.

No two districts share a color, and an outline is drawn on the district's own pixels. So `pixels` is
the number of pixels in the picture that have the color `fill` or `outline`. Water is white.
Under `--shade` there's a last column, `class`, which counts from 1 and is empty for no data.

The program exits with 0 even if some surplus remains, with 1 if the districts can't be drawn or
shaded, and with 2 for a wrong command line or a file that can't be read or saved.

A picture or a sheet whose name ends in `.geojson` or `.json`, in capitals or not, is refused with
2, and nothing is saved. That goes by the name as you give it. **A file with any other name is saved
over without warning,** except that the program refuses to save over its input.

## Small islands
`--min-island N` clears the specks off the picture and the sheet. An island is all the land that's
linked side by side, whichever districts it belongs to, and may be in a lake. A corner isn't a link.
Islands are measured in the `--no-trade` picture without the option. One of exactly N pixels stays,
so 1 clears nothing.

The clearing comes first, even under `--no-trade`. The quotas, the trading, the contacts, the
hatching and the key's square then go by the land that's left. The picture keeps its size and its
scale, and the populations and classes don't change.

**No district is erased, so a few specks may stay.** The islands go from the smallest up, and one
that's the last that some district is on stays whole. So a district that has only skerries keeps
one.

The clearing adds about 20 s to the largest picture, and takes its memory from 2 GB to 10 GB.

## The sheet
`--sheet` saves an SVG file for publishing. It shows the picture's map, with one path for each
district and one unit to a pixel. It needs no other file, and adds under a second for 3,000
districts.

- **Classes.** A value that's on a break is in the class above it. Without `--breaks` there are up
  to five classes, with about equal numbers of people. A missing or null value is "no data", in
  gray. Any other that isn't a number is refused, even `"4.5"`. Without `--shade`, the fills are the
  table's.
- **Labels.** A district has its name if that fits, or else its row number, which a list explains. A
  label is at least a hundredth of the picture's longer side high, so most of 3,000 districts get
  none, and a note counts them. Every district has a tooltip.
- **Scale.** A square shows the area of a round number of people. A district that's off its quota by
  over a tenth, and by over a pixel, is hatched. Neither is drawn under `--no-trade`.

The text is in the viewer's monospace font, and is fitted to its place by SVG's `textLength`. In a
viewer that ignores that, a label in a wide script such as Chinese may spill over its border.

## What to expect
Most maps come out exact, or nearly so. The table shows every missed quota, so look there first, and
run `--no-trade` to see the map that the trading started from. Many problems go away with a lower
`--people-per-pixel`, since a quarter of the number makes everything twice as many pixels wide.

### Districts miss their quotas
- **An island keeps its size,** since the coast doesn't move. No option changes that.
- **A district that needs more pixels than its quota just to reach all of its neighbors keeps a
  surplus.** The other linked districts share the land that's left in proportion to their quotas, so
  on such a map few are exact.
- **One district may pay far more than its part of that surplus.** That happens rarely behind empty
  districts, even on a plain square. A district that's held on a ragged cape, behind several thin
  ones, may also fall well short. You can merge an empty district with a neighbor in the input.
- **A district with many lakes may not shrink to its quota,** since lakes don't move either. Use
  boundaries that run through the lakes.
- **Some surplus may stay that could have been avoided,** since the trading is a heuristic.

### A city's wards stay tiny
The wards of a crowded city normally grow into rounded patches, even if they start at one pixel or
cover no pixel's center. These are the exceptions:
- **A city behind a narrow neck usually misses its quotas.** Behind a neck of 2 pixels, every ward
  missed by over a tenth in 14 of 20 cities. Behind one of 8 pixels, none missed. A lower
  `--people-per-pixel` widens the neck.
- **Ponds can hold an inland city's wards at one pixel.** A lower `--people-per-pixel` mends that.
- **On a ragged or slanting coast, a ward may end far from its quota or as a thread.** That happened
  in about one in a hundred invented cities.
- **Small quotas only work down to about 10 pixels,** since the smaller they are, the more of a
  district goes on reaching its neighbors. With quotas of under 5, many census tracts stay at one
  pixel, and at 2 a city may not grow at all. Lower `--people-per-pixel` until most quotas are 16 or
  more. The table below is for a square of 40 by 40 tracts, of which 400 are in a city.

| Quota | 24 | 16 | 12 | 9 | 6 | 4 | 3 |
|-|-:|-:|-:|-:|-:|-:|-:|
| Left as surplus | 0% | 1% | 2% | 3% | 8% | 20% | 36% |
| Tracts under half their quota | 0 | 0 | 0 | 2 | 8 | 122 | 811 |

### A small district has the wrong neighbors, or is out at sea
The contacts that are kept are those of the `--no-trade` picture, where a corner doesn't count. So
look in that run's table for districts of only a few pixels. If their neighbors matter, lower
`--people-per-pixel` until each is several pixels across, or merge the smallest wards in the input.
- **A border that's shorter than a pixel may be missing,** and so may an isthmus that's narrower
  than one.
- **A ward that covers no pixel's center is put on a spare pixel nearby.** That's on land that it
  really borders, and beside whoever is there. A real islet stays an islet, unless its pixel is
  beside the coast.
- **A ward whose only pixel is on a rock usually gets one on the mainland too.** Its rock stays,
  unless `--min-island` clears it. Rule 8 of NOTES.md says just when that happens. The ward may still
  be drawn only at sea in these cases:
  - Its rock meets other land, and shares its island with a district that the ward meets.
  - Its rock and its waterfront are one polygon, joined by a spit that's narrower than a pixel.
  - Its waterfront does cover a pixel's center, but that pixel isn't beside the coast.
  - Its waterfront is over a hundredth of a pixel from the land.
- **A ward that borders two islands may be missing from one,** since it's given only one pixel.

### Land is missing
- **`--min-island` clears a small cape whose isthmus misses the pixels' centers,** since it's drawn
  as an island. Lower `--people-per-pixel` until the isthmus shows, or use a smaller N.
- **A gap between neighbors is water where it holds a pixel's center,** so close such gaps in the
  input. One that's under a hundredth of a pixel wide may be closed for you, and neighbors needn't
  list the same corners along a border.

### Shapes are distorted
- **The districts around a large city are pressed into thin arcs,** to make room for it.
- **The districts on a large lake's shore are drawn out into a dark streak,** if much land has to
  flow past it. To avoid that, use boundaries that run through the lake.
- **Under `--degrees`, one far rock changes the whole country's shape,** even if `--min-island`
  clears it. The whole map is narrowed by one amount, which goes by the latitude midway between its
  northern and southern ends. Take such a rock out of the input.
- **Under `--degrees`, islands nearer the pole come out too large,** and trading can't mend that.
  Project the boundaries onto an equal-area plane first, and leave out `--degrees`.

### It takes a long time
| Invented country | Land pixels | Time | Left as surplus |
|-|-:|-:|-:|
| 60 million people, 400 districts | 600,000 | 1 s | none |
| 330 million, 3,000 districts | 3,300,000 | 20 s | under 0.1% |
| 1.4 billion, 700 districts | 14,000,000 | 40 s | none |
| 150 million, 65,535 districts, 1,300 of them empty | 1,500,000 | 40 s | 0.6% |
| 56 million, 34,969 tracts, with a city in the middle | 560,000 | 55 s | 1.7% |
| 58 million, 35,000 uneven tracts, 70% of them in twelve cities | 580,000 | 2 min | 5% |

If the coast holds a city fast, the map is traded again up to four times, so a country of tracts can
take several minutes. Many tiny wards on a maze of islands can take tens of times as long as usual.
You can try out the other options under `--no-trade`, which is much quicker.

### A run fails, but there's a new sheet
The sheet is saved first, so if it can't be saved, nothing is. But **if the picture can't be saved,
the new sheet has been saved already,** and may not match an older picture or table. Mend the cause
and run the command again.

## What is proved, and what is only tested
A rule that's *proved* has been shown by the compiler to hold for every input. One that's *tested*
has only been tried on examples.

**These are proved,** for every run that doesn't stop with an error:
- Handing pixels from one district to another never splits a district, gives it another piece, erases
  it, changes which ones touch or moves the coast. A transfer that's refused changes nothing. That a
  fair one is accepted is only tested. The finished map is checked as well, as described below.
- Every district has at least one pixel, with or without `--no-trade` or `--min-island`.
- Under `--min-island N`, an island goes whole or stays whole, and one of N pixels or more stays
  exactly where it was. A smaller one stays only if it has all the land that some district has left.
  The clearing changes nothing else. Which of its islands such a district keeps is only tested.
- The quotas add up to exactly the number of pixels that aren't white, and each is less than a pixel
  from the district's share of them.
- No two districts share a color, and none is white. Each district has a row, in order, in which
  `pixels` is the number of pixels that have its two colors, and `surplus` and `shortfall` are how
  far that is from its quota.
- The picture, the table and any sheet are of the same map. The table is printed only after the
  others are saved.
- Under `--shade`, just one class's range holds each district's value. The district has that class's
  color, which no other class has. The key is given every class, each with the people that its range
  holds, and those add up to the whole population. Without `--shade`, the sheet has the table's colors.

The proofs begin after the input is read, and end before the output is encoded. So it's only tested
that:
- The names, populations, values and options are read correctly, and each option takes effect.
- The colors, cells and shapes are written correctly as PNG, CSV and SVG, including the header row
  and `#rrggbb`.
- Each file is saved under the name that you gave, and never over the input or under a boundary
  file's name.
- The picture has water at its left and right edges. Without that, the proofs would count the end of
  one row as touching the start of the next.

**Two more things are checked on every run.** If either check fails, the run stops and saves
nothing. It's proved that neither can be skipped.
- **A traded map** is compared with the `--no-trade` one, after any clearing. This also covers the two
  steps that aren't plain transfers: widening a coast for a while, and putting a district back on an
  island. It's proved that a map passes only if the coast and the contacts are the same, and no
  district is erased or has more pieces than before.

  A district could be split and lose another piece, and so have as many as before. The check is
  proved to catch that only if both halves have pixels that are recorded as never having changed
  hands. That the record is right for the whole run is only tested.
- **Each shape on a sheet** is compared with the picture. It's proved that a shape passes only if its
  outline encloses exactly its district's pixels. That its holes are drawn so that a viewer leaves
  them unfilled is only tested.

**The rest is only tested:**
- The polygons are read and filled at the right scale, and neighbors leave no water between them.
- A tiny district, or a ward with a rock, is put on land that it borders.
- Every map that the trading makes passes its check, and its areas come near to the quotas.
- The pixels that are left over from rounding, the land of shared islands and the cost of a surplus
  go to the right districts.
- Inland tracts with quotas of 5 to 30 get at least half of them.
- A city's wards become patches within a tenth of their quotas. That's tried on some 200 cities with
  straight coasts and 30 with ragged ones, and up to 25 rural districts, but on only a few that are
  on a spit.
- The sheet has the right breaks, key, labels, hatching, square and layout, and the table has the
  right `class`. Every shape passes its check, and no name adds markup.

The tests named "known fault" hold maps on which a city or the sharing of a surplus goes wrong.

## Working on it
`stet prove --thorough` proves the rules, and `stet test --thorough --scripts` runs the tests.
NOTES.md has the rules that must always hold, and the finer points that this page leaves out.

Each module's tests are beside it. Those in src/command/ run the whole command, with a file for each
feature. The scripts in test/ and slow/ run the built program, and use code of their own to find the
areas, pieces, splits and contacts in its picture. test/sheets.py reads saved sheets with an XML
parser, and compares them with the picture and the table. Those in slow/ also time countries of
tracts, and are run by hand, with the built program's path in `PROGRAM`.

| In src/ | What they do |
|-|-|
| geojson, frame, raster, quota | Read the districts, fill them into a grid of labels, and share out the land |
| islands | Clear the small islands |
| placing, castaways, shores | Give a pixel to a district that's too small or thin for one, on land that it borders |
| meetings, overlay, land | Work out which land that is |
| bodies, goals | Work out how near to its quota each district can get, since land can't cross water |
| trade, passes | Run the stages of the trading, in order |
| board, neighborhood, border_changes | Make every transfer, and refuse those that would break a rule |
| pressure, current | Find a smooth current from the undersized districts to the oversized ones |
| drift, handover | Move border pixels with that current, which does most of the work and keeps the shapes |
| specks, shove, plump | Find the districts that start tiny, let them push whole rows of others aside, and round them |
| jams, stretch | Widen a ragged coast for a while, where it holds specks fast |
| relay, routes, fronts, parts | Pass exact numbers of pixels along chains of neighbors, to finish |
| footholds | Put a district back on an island that it lost and turns out to need |
| shortfall, pry | Even out the cost of a surplus that remains, even to districts that are walled in |
| audit, pieces | Check the traded map |
| picture, png, cartogram | Write the picture and the table |
| breaks, shading | Sort the districts into classes |
| shapes, coverage | Trace the districts' edges, and check the result |
| captions, scale, key, sheet, svg | Place the labels, lay out the key, and write the sheet |
| rules, links, heirs | State the rules for the claims, and prove that no transfer splits a district |
