# Notes

## Open questions
- Rule 9 is known to be missed behind empty districts, in 7 of 12,000 squares that were cut into
  rectangles. The "known fault" in src/command/shares.tests is one. Should the trading be mended, or
  the rule allow for it? Until that's decided, the rule stands, and README.md lists the miss.

## Rules that must always hold
Comments in the code cite these by number.

1. The quotas add up exactly to the number of land pixels that are left in the picture, and each is
   within one pixel of the district's share of the people.
2. Trading never splits a district. It's in one piece when its pixels are linked side by side.
   Losing or joining another of its pieces doesn't make up for a split.
3. No district is erased, however small it is and however few people live there. That goes for
   `--min-island` too, so a district that has only small islands keeps one, whole.
4. Districts that touch in the `--no-trade` picture still touch, and no others do. Two touch when
   they have pixels that share a side, so a corner isn't a contact. Under `--min-island`, that's the
   picture after the clearing.
5. The areas in the table are the numbers of pixels in the picture, outlines included.
6. Land stays land, but for the islands that `--min-island` clears, and water stays water.
7. A district grows toward its quota, however small it starts, and even if that quota is small, down
   to the limit that README.md gives. In a city of up to 100 wards, with quotas of 100 or more and
   countryside around it that has the land to give, each ward ends as a visible patch, within a tenth
   of its quota. If the mainland shares land that an island can't take, the tenth is of that larger
   share. Rules 2 to 6 come first. While the coast is fixed, this doesn't cover a city behind a
   narrow neck, and may miss on a ragged coast.
8. Being too small for a pixel never cuts a district off from all the land that it really borders,
   whatever the input's order, and giving a coastal ward a rock that's apart from all other land
   never takes it off the mainland.

   Two polygons *meet* if, in the input, they touch, overlap or come within a hundredth of a pixel.
   One is *hidden* if it covers no pixel's center, or its pixels all go to smaller districts. It
   *leads to* the polygons that it meets, directly or through a chain of hidden ones. A district gets
   one pixel, on the same body of land as a polygon that it leads to, in two cases:
   - **All of its polygons are hidden.** If it leads to no district that has a pixel, it's a real
     islet, and gets its pixel where it is.
   - **It shares no body of land with any district that it meets,** and has a hidden polygon that
     leads to another district that has a pixel. The new pixel is by the largest such polygon. This
     is judged for every district at once, before any pixel is placed. A neighbor that has no pixel
     yet shares a body if all the land that it borders is there. Rocks that meet no other land aren't
     shared just because a pixel of theirs is beside another district's, unless that's the land that
     the polygon leads to. These districts are placed first, and one that meets only their hidden
     polygons goes with them.

   The pixel is with the very polygons that it leads to, and not on another island of their
   district's, unless they're all hidden. A chain between two islands may be divided between them.
9. Nobody pays much more than their part of another district's surplus. A district whose share of
   the land that's left is 50 pixels or more ends no more than a twentieth below it, unless the coast
   or the contacts prevent that. This comes before keeping the total of surpluses and shortfalls low.
   Trading never leaves that total larger than it was for any other reason.
10. The sheet shows the same map as the picture. Each district's shape covers exactly its own
    pixels, so its area is the table's.
11. The shading never misleads. A district has the color of the one class whose range in the key
    holds its value, and the key's people add up to the whole population.
12. Under `--min-island N`, an island goes whole or stays whole, and one of N pixels or more always
    stays, exactly where it was. An island is all the land that's linked side by side, whoever's it
    is, in the `--no-trade` picture without the option.
13. Districts that fill an area between them leave no water in it, whichever corners each lists. A
    pixel whose center is on their border goes to either one.

## Other rules
### The input
- Each feature is a district, even if another has the same name.
- A population is a whole number from 0 to 10^15, and may be written as 1200.0. A name may be a
  whole number. In the table, a name that a spreadsheet would run as a formula gets a ' in front.
- These are refused: a district with no area, a map where nobody lives, a scale that leaves no room
  for some district, and a latitude beyond a pole under `--degrees`.
- Under `--degrees`, the map's edges are in the widest gap between its longitudes, so a country that
  crosses the 180th meridian is drawn whole. A shape that crosses it has to be cut there, as GeoJSON
  asks, since an edge from 179 to -179 goes the long way around.

### Drawing
- The picture has 8 pixels of water on each side.
- Where polygons overlap, the smaller district gets the pixel. If overlaps or crossed rings put the
  land off by over a twentieth and 100 pixels, the map is drawn again at a corrected scale.
- The pixel that rule 8 gives is water, or one that another district can spare. It's the first in
  reading order, in the smallest square that has one around the average of the polygon's corners,
  passing over any that would break the rule. It keeps off the water beside a real islet, unless
  there's no other room. A district can't spare its last pixel on a body of land that it shares.
- For `--min-island`, the mainland is an island like any other, and of two that are the same size,
  the later in reading order goes first. N is written in digits alone, so 10.0 and 1e3 are refused,
  and it has no limit.
- The colors are chosen after the clearing, and a pixel then stands for more people than was asked.

### Quotas and trading
- Pixels that are left over from rounding the quotas go to the largest remainders, and to the
  earlier district in a tie.
- Districts that are linked by borders share their land in proportion to their quotas. So all the
  districts on a crowded island fall short alike, and the mainland shares the land that the island
  can't take. A district that's on several bodies of land takes its share where there's most to
  spare. If its islands are already more than that, it keeps only a sliver of the mainland.
- On a map of over 1,000 districts, each may pay a pixel more than its part of a surplus, so that the
  furthest pay less.
- A district with no people has a quota of 0, and keeps at least one pixel as a surplus. It gets no
  share of an island's spare land, unless every quota on that island is 0.
- A district that starts under 25 pixels, and has to more than double, is rounded into a patch and
  doesn't keep its shape. The islands that it has to itself aren't counted in those sizes. But on a
  map with up to 1,000 such districts, the rounding is left out if only that makes the map exact.
- A map isn't traded again for a ward that the coast holds, if the ward's share is under 5 pixels.
- On a map of many thousands of districts, the search for land from far away stops once it has long
  been fruitless, so a little surplus may stay that could have been moved.
- A district that starts in several pieces may have them joined, or lose a piece to a neighbor. One
  piece may also drift onto the ground that another has left.

### The sheet
- The districts' paths are in the table's order. A character that XML forbids is shown as U+FFFD.
- The key has every class, even an empty one, and never rounds a break. Values and breaks are read
  as 64-bit floats, so one that's too large for that is refused.
- Without `--breaks`, only districts with a value count. For each of one to four fifths of their
  people, the break is the value, other than the lowest, with nearest to that many people below it.
  The lower wins a tie, and repeats are dropped.
- A label's box lies wholly on its district, and is 0.6 of its height wide for each Unicode code
  point. It goes where there's most room, and grows to at most a sixtieth of the picture's longer
  side. It's black or white, whichever is easier to read.
- A district whose name is blank gets its row number too. Row numbers are in italics, since a name
  may be a number. The note on districts with no label is left out if there are none.
- The key, the note and the list are below the map. The key's square stands for 1, 2 or 5 times a
  power of ten: the most that's within a fiftieth of all the people, or else one person.
