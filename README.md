# One Pixel per Hundred People

`cartogram` draws a map in which area stands for people. It fills district polygons into pixels,
gives each district a quota from its population, and trades border pixels until the areas match,
without splitting a district, erasing one or changing which ones touch.

    stet build -o tmp/cartogram
    python3 test/invent_country.py 400 60000000 > tmp/country.geojson
    tmp/cartogram tmp/country.geojson tmp/map.png > tmp/areas.csv
    tmp/cartogram tmp/country.geojson tmp/before.png --no-trade > tmp/before.csv
    tmp/cartogram tmp/country.geojson tmp/map.png --sheet tmp/map.svg --shade population

The input is a GeoJSON FeatureCollection of Polygons and MultiPolygons, each with a `name` and a
`population` among its properties. There may be 65,535 districts, and 2^30 pixels in the picture.

| Option | What it does |
|-|-|
| `--people-per-pixel N` | Scales the map so that a pixel stands for about N people, and not 100 |
| `--name PROPERTY`, `--population PROPERTY` | Reads other properties |
| `--degrees` | Takes the coordinates as longitudes and latitudes, and not as a plane |
| `--no-trade` | Draws the districts in their real shapes |
| `--min-island N` | Turns islands of fewer than N pixels into water. N is a whole number, 1 or more |
| `--sheet MAP.svg` | Also saves the map as an SVG sheet, with labels, tooltips and a key |
| `--shade PROPERTY` | Colors the sheet by the classes of that property, from light to dark blue |
| `--breaks -2,0,4.5` | Begins a class at each of one to eight rising numbers |

The table has a row for each district:

    district,population,quota,pixels,surplus,shortfall,fill,outline

No two districts share a color, and an outline is drawn on the district's own pixels. So `pixels` is
the number of pixels in the picture that have the color `fill` or `outline`. Water is white.
Under `--shade` there's a last column, `class`, which counts from 1 and is empty for no data.

It exits with 0 even if some surplus remains, with 1 if the districts can't be drawn or shaded, and
with 2 for a wrong command line or a file that can't be read or saved.

A picture or a sheet whose name ends in `.geojson` or `.json`, in capitals or not, is refused with 2,
and nothing is saved. That goes by the name as you give it. **A file with any other name is saved
over without warning,** unless it's the input.

## Small islands
`--min-island N` clears the specks off the picture and the sheet. An island is all the land that's
linked side by side, whichever districts it belongs to, and may be in a lake. A corner isn't a link.
Islands are measured in the `--no-trade` picture without the option. One of exactly N pixels stays,
so 1 clears nothing.

The clearing comes first, even under `--no-trade`. The quotas, the trading, the contacts, the
hatching and the key's square then go by the land that's left. The picture keeps its size and its
scale, and the populations and classes don't change.

**No district is erased, so a few specks may stay.** The islands go from the smallest up, and one
that's the last that some district is on stays whole. So a district that has only skerries keeps one.

The clearing adds about 20 s to the largest picture, and takes its memory from 2 GB to 10 GB.

## The sheet
The sheet is the picture's map, with one path for each district and one unit to a pixel. It needs no
other file, and adds under a second for 3,000 districts.

- **Classes.** A value that's on a break is in the class above it. Without `--breaks` there are up
  to five classes, with about equal numbers of people. A missing or null value is "no data", in
  gray. Any other that isn't a number is refused, even `"4.5"`. Without `--shade`, the fills are the
  table's.
- **Labels.** A district has its name if that fits, or else its row number, which a list explains. A
  label is at least a hundredth of the picture's longer side high, so most of 3,000 districts get
  none, and a note counts them. Every district has a tooltip.
- **Scale.** A square shows the area of a round number of people. A district that's off its quota by
  over a tenth, and by over a pixel, is hatched. Neither is drawn under `--no-trade`.

The text is in the viewer's monospace font, and is fitted to its place by SVG's `textLength`. In a
viewer that ignores that, a label in a wide script such as Chinese may spill over its border.

## What to expect
The coast doesn't move, so an island keeps its size. Nor do lakes, and if much land has to flow past
a large one, the districts on its shore are drawn out into a dark streak. To avoid that, use
boundaries that run through the lake. A district that needs more pixels than its quota just to reach
all of its neighbors keeps a surplus. The other linked districts share the land that's left in
proportion to their quotas, so on such a map few are exact. One that's held on a ragged cape, behind
several thin districts, may still fall well short. The trading is a heuristic, so it may also leave
a surplus that could have been avoided.

The wards of a crowded city grow into rounded patches, even if they start at one pixel or cover no
pixel's center. The districts around a large city are pressed into thin arcs. In about one in a
hundred invented cities on a ragged or slanting coast, a ward still ends far from its quota or as a
thread. **A city behind a narrow neck usually misses its quotas.** Behind a neck of 2 pixels, every
ward missed by over a tenth in 14 of 20 cities. Behind one of 8 pixels, none missed. The table shows
a missed quota, and a lower `--people-per-pixel` widens the neck. A city that the coast holds fast
is traded again up to four times, and many tiny wards on a maze of islands can take tens of times as
long.

**Small quotas work down to about 10 pixels.** A city of census tracts grows like any other, but the
smaller the quotas, the more of a district goes on reaching its neighbors. This is a square of 40 by
40 tracts, of which 400 are in a city:

| Quota | 24 | 16 | 12 | 9 | 6 | 4 | 3 |
|-|-:|-:|-:|-:|-:|-:|-:|
| Left as surplus | 0% | 1% | 2% | 3% | 8% | 20% | 36% |
| Tracts under half their quota | 0 | 0 | 0 | 2 | 8 | 122 | 811 |

With quotas of under 5, many tracts stay at one pixel, and at 2 a city may not grow at all. So
lower `--people-per-pixel` until most quotas are 16 or more.

**Around districts of about a pixel, the contacts can differ from the real borders.** The contacts
that are kept are those of the `--no-trade` picture, where a corner doesn't count. A border that's
shorter than a pixel may be missing there, and so may an isthmus that's narrower than one. A ward
that covers no pixel's center is put on a spare pixel nearby, on land that it really borders, and
beside whoever is there. A real islet stays an islet, unless its pixel is beside the coast. So run
`--no-trade` first, and look in its table for districts of only a few pixels. If their neighbors
matter, lower `--people-per-pixel` until each is several pixels across (a quarter of the number
makes them twice as wide), or merge the smallest wards in the input.

**A ward's rock doesn't take it off the mainland.** If a district shares no body of land with any
district that it meets, and has a polygon that covers no pixel's center but leads to another
district's land, it gets a pixel there too. Its rock stays, unless `--min-island` clears it. That
leaves these out, so they may still be drawn only at sea:
- a ward whose rock meets other land, and shares its island with a district that the ward meets
- a ward whose rock and waterfront are one polygon, joined by a spit that's narrower than a pixel
- a ward whose waterfront does cover a center, but one whose pixel isn't beside the coast
- a waterfront that's over a hundredth of a pixel from the land
- the second shore of a ward that borders two islands, since it gets only one pixel

Neighbors needn't list the same corners along a border. A gap between them is water where it holds
a pixel's center, unless it's under a hundredth of a pixel wide, when it may be closed.

| Invented country | Land pixels | Time | Left as surplus |
|-|-:|-:|-:|
| 60 million people, 400 districts | 600,000 | 1 s | none |
| 330 million, 3,000 districts | 3,300,000 | 20 s | under 0.1% |
| 1.4 billion, 700 districts | 14,000,000 | 40 s | none |
| 150 million, 65,535 districts, 1,300 of them empty | 1,500,000 | 40 s | 0.6% |
| 56 million, 34,969 tracts, with a city in the middle | 560,000 | 55 s | 1.7% |
| 58 million, 35,000 uneven tracts, 70% of them in twelve cities | 580,000 | 2 min | 5% |

If the coast holds some tracts fast, such a country is traded again, and can take several minutes.

## How it works
| In src/ | |
|-|-|
| geojson, raster, quota | Read the districts, fill them into a grid of labels, and share out the land |
| islands | Clear the small islands |
| meetings, shores, castaways | Keep a district that's too small or thin for a pixel with the land that it borders |
| bodies, goals | Work out how near to its quota each district can get, since land can't cross water |
| board, neighborhood, border_changes | Make every transfer, and refuse those that would break a rule |
| pressure, current | Find a smooth current from the undersized districts to the oversized ones |
| drift, handover | Move border pixels with that current, which does most of the work and keeps the shapes |
| specks, shove, plump | Find the districts that start tiny, let them push whole rows of others aside, and round them |
| stretch | Widen a ragged coast for a while, where it holds specks fast |
| relay, parts | Pass exact numbers of pixels along chains of neighbors, to finish |
| footholds | Put a district back on an island that it lost and turns out to need |
| shortfall, pry | Spread the cost of a surplus that remains, even to districts that are walled in |
| trade, audit, pieces | Run those stages, and check the result |
| picture, png, cartogram | Write the picture and the table |
| breaks, shading | Sort the districts into classes |
| shapes, coverage | Trace the districts' edges, and check the result |
| captions, scale, key, sheet, svg | Place the labels, lay out the key, and write the sheet |
| rules, links, heirs | State the rules for the claims, and prove that no transfer splits a district |

## How sure it is
**Proved,** for every run that doesn't stop with an error:
- Handing pixels from one district to another never splits a district, gives it another piece, erases
  it, changes which ones touch or moves the coast. A transfer that's refused changes nothing. That a
  fair one is accepted is only tested. The finished map is checked as well, as described below.
- Every district has at least one pixel, with or without `--no-trade` or `--min-island`.
- Under `--min-island N`, an island goes whole or stays whole, and one of N pixels or more stays
  exactly where it was. A smaller one stays only if it has all the land that some district has left.
  The clearing changes nothing else. Which of its islands such a district keeps is only tested.
- The quotas add up to exactly the number of pixels that aren't white, and each is less than a pixel
  from the district's share of them.
- No two districts share a color, and none is white. Each district has a row, in order, in which
  `pixels` is the number of pixels that have its two colors, and `surplus` and `shortfall` are how
  far that is from its quota.
- The picture, the table and any sheet are of the same map. The table is printed only after the
  others are saved.
- Under `--shade`, just one class's range holds each district's value. The district has that class's
  color, which no other class has. The key is given every class, each with the people that its range
  holds, and those add up to the whole population. Without `--shade`, the sheet has the table's colors.

The proofs begin after the input is read, and end before the output is encoded. So these are only
tested:
- reading the names, populations, values and options, and that each option takes effect
- writing the colors, cells and shapes as PNG, CSV and SVG, including the header row and `#rrggbb`
- that each file is saved under the name that you gave, and never over the input or under a
  boundary file's name
- that the picture has water at its left and right edges, without which the proofs would count the
  end of one row as touching the start of the next

**Checked on every run.** If either check fails, the run stops and saves nothing. It's proved that
neither can be skipped.
- **A traded map** is compared with the `--no-trade` one, after any clearing. This also covers the two
  steps that aren't plain transfers: widening a coast for a while, and putting a district back on an
  island. It's proved that a map passes only if the coast and the contacts are the same, and no
  district is erased or has more pieces than before.

  A district could be split and lose another piece, and so have as many as before. The check is
  proved to catch that only if both halves have pixels that are recorded as never having changed
  hands. That the record is right for the whole run is only tested.
- **Each shape on a sheet** is compared with the picture. It's proved that a shape passes only if its
  outline encloses exactly its district's pixels. That its holes are drawn so that a viewer leaves
  them unfilled is only tested.

**Only tested:** that every map that the trading makes passes its check, reading and filling the
polygons, that neighbors leave no water between them, the scale, that a tiny district or a ward with
a rock is put on land that it borders, who gets the pixels left over from rounding, how islands are
shared, how a surplus is spread, how near the areas come to the quotas, that inland tracts with
quotas of 5 to 30 get at least half, and that a city's wards become patches within a tenth of
theirs. That last is tried on some 200 cities with straight coasts and 30 with ragged ones, and up
to 25 rural districts, but on only a few that are on a spit. The tests named "known fault" hold
cities where it fails. The scripts in test/ and slow/ find areas, pieces, splits and contacts again
from the saved picture, with code of their own. Those in slow/ also time countries of tracts.

For the sheet, these are only tested: choosing the breaks, the `class` column, that every shape
passes its check, the key's words, that no name adds markup, the labels, the hatching, the square and
the layout. test/sheets.py reads saved sheets with an XML parser, and compares them with the picture
and the table.
