# One Pixel per Hundred People

`cartogram` draws a map in which area stands for people. It fills district polygons into pixels,
gives each district a quota from its population, and trades border pixels until the areas match,
without splitting a district, erasing one or changing which ones touch.

    stet build -o tmp/cartogram
    python3 test/invent_country.py 400 60000000 > tmp/country.geojson
    tmp/cartogram tmp/country.geojson tmp/map.png > tmp/areas.csv
    tmp/cartogram tmp/country.geojson tmp/before.png --no-trade > tmp/before.csv

The input is a GeoJSON FeatureCollection of Polygons and MultiPolygons, each with a `name` and a
`population` among its properties. There may be 65,535 districts, and 2^30 pixels in the picture.

| Option | What it does |
|-|-|
| `--people-per-pixel N` | Scales the map so that a pixel stands for about N people, and not 100 |
| `--name PROPERTY`, `--population PROPERTY` | Reads other properties |
| `--degrees` | Takes the coordinates as longitudes and latitudes, and not as a plane |
| `--no-trade` | Draws the districts in their real shapes |

The table has a row for each district:

    district,population,quota,pixels,surplus,shortfall,fill,outline

No two districts share a color, and an outline is drawn on the district's own pixels. So `pixels` is
the number of pixels in the picture that have the color `fill` or `outline`. Water is white.

It exits with 0 even if some surplus remains, with 1 if the districts can't be drawn, and with 2 for
a wrong command line or a file that can't be read or saved.

## What to expect
The coast doesn't move, so an island keeps its size. Nor do lakes, and if much land has to flow past
a large one, the districts on its shore are drawn out into a dark streak. To avoid that, use
boundaries that run through the lake. A district that needs more pixels than its quota just to reach
all of its neighbors keeps a surplus. The trading is a heuristic, so it may also leave one that could
have been avoided.

The wards of a crowded city grow into rounded patches, even if they start at one pixel or cover no
pixel's center. The districts around a large city are pressed into thin arcs. In about one in a
hundred invented cities on a ragged or slanting coast, a ward still ends far from its quota or as a
thread, most often on a narrow peninsula or in a corner. The table shows the first, and a lower
`--people-per-pixel` gives the wards more room. A city that the coast holds fast is traded again up
to three times, and many tiny wards on a maze of islands can take tens of times as long.

**Around districts of about a pixel, the contacts can differ from the real borders.** The contacts
that are kept are those of the `--no-trade` picture, where a corner doesn't count. A border that's
shorter than a pixel may be missing there, and a ward that covers no pixel's center is put on the
nearest spare pixel, beside whoever is there. On the coast that may even be an island of one pixel,
which can't grow. So run `--no-trade` first, and look in its table for districts of only a few
pixels. If their neighbors matter, lower `--people-per-pixel` until each is several pixels across (a
quarter of the number makes them twice as wide), or merge the smallest wards in the input.

| Invented country | Land pixels | Time | Left as surplus |
|-|-:|-:|-:|
| 60 million people, 400 districts | 600,000 | 1 s | none |
| 330 million, 3,000 districts | 3,300,000 | 20 s | under 0.1% |
| 1.4 billion, 700 districts | 14,000,000 | 40 s | none |

## How it works
| In src/ | |
|-|-|
| geojson, raster, quota | Read the districts, fill them into a grid of labels, and share out the land |
| board, neighborhood | Make every transfer, and refuse those that would break a rule |
| pressure, current | Find a smooth current from the undersized districts to the oversized ones |
| drift, handover | Move border pixels with that current, which does most of the work and keeps the shapes |
| specks, shove, plump | Find the districts that start tiny, let them push whole rows of others aside, and round them |
| stretch | Widen a ragged coast for a while, where it holds specks fast |
| relay | Pass exact numbers of pixels along chains of neighbors, to finish |
| trade, audit | Run those stages, and check the result |
| picture, png, cartogram | Write the picture and the table |

## How sure it is
**Proved:**
- Given the number of land pixels, the quotas add up to exactly that, and each is less than a pixel
  from the district's share of the people.
- The count behind the `pixels` column is the number of the grid's pixels that have the district's
  label, and the formula for colors never gives two labels the same one. Drawing the grid, encoding
  the PNG and printing the table are only tested.
- The bit trick that judges a 3 by 3 neighborhood says yes exactly when the district's pixels
  beside the middle one are linked around it. Reading the neighborhood is only tested.

**Checked on every run,** before anything is saved: no district is gone or in more pieces than it
was, the same districts touch, and the coast hasn't moved. That check is itself only tested.

**Only tested:** that each single transfer and each stretch keeps those rules, filling the polygons,
how near the areas come to the quotas, and that a city's wards become patches within a tenth of
theirs. The scripts in test/ and slow/ count areas, pieces and contacts again from the saved
picture, with code of their own.
