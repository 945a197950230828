# Notes

## Open questions
None.

## Rules that must always hold
1. The quotas add up exactly to the number of land pixels that are left in the picture, and each is
   within one pixel of the district's share of the people.
2. Trading never splits a district. It's in one piece when its pixels are linked side by side.
   Losing or joining another of its pieces doesn't make up for a split.
3. No district is erased, however small it is and however few people live there. That goes for
   `--min-island` too, so a district that has only small islands keeps one, whole.
4. Districts that touch in the `--no-trade` picture still touch, and no others do. Two touch when
   they have pixels that share a side, so a corner isn't a contact. Under `--min-island`, that's the
   picture after the clearing.
5. The areas in the table are the numbers of pixels in the picture, outlines included.
6. Land stays land, but for the islands that `--min-island` clears, and water stays water.
7. A crowded ward isn't left a speck just because it started small. In a city of up to 100 wards,
   with quotas of 100 or more and countryside around it that has the land to give, each ward ends as
   a visible patch, within a tenth of its quota. If the mainland shares land that an island can't
   take, the tenth is of that larger share. Rules 2 to 6 come first. While the coast is fixed, this
   doesn't cover a city behind a narrow neck, and may miss on a ragged coast.
8. A district that's too small to cover a pixel's center is never cut off by water from all the land
   that it really borders. Two districts meet if, in the input, they touch, overlap or come within a
   hundredth of a pixel. If it meets a district that covers a center, directly or through a chain of
   others that cover none, it's on the same body of land as one of those, whatever the input's order.
9. Nobody pays much more than their part of another district's surplus. A district whose share of
   the land that's left is 50 pixels or more ends no more than a twentieth below it, unless the coast
   or the contacts prevent that. This comes before keeping the total of surpluses and shortfalls low.
10. The sheet shows the same map as the picture. Each district's shape covers exactly its own
    pixels, so its area is the table's.
11. The shading never misleads. A district has the color of the one class whose range in the key
    holds its value, and the key's people add up to the whole population.
12. Under `--min-island N`, an island goes whole or stays whole, and one of N pixels or more always
    stays, exactly where it was. An island is all the land that's linked side by side, whoever's it
    is, in the `--no-trade` picture without the option.
13. Districts that fill an area between them leave no water in it, whichever corners each lists.
14. Giving a coastal ward a rock that's apart from all other land never takes it off the mainland.
    Suppose that a district shares no body of land with any district that it meets, and one of its
    polygons covers no pixel's center but meets a district that covers one, directly or through a
    chain of such polygons. Then it also gets one pixel by that polygon.
15. A district grows toward its quota even when that quota is small, and rules 2 to 6 come first.
    README.md gives the limit.

## Other rules
- A pixel whose center is on a border between two polygons goes to either one. A gap of a hundredth
  of a pixel or more is water where it holds a center, and a narrower one may be closed.
- Where polygons overlap, the smaller district gets the pixel. If overlaps or crossed rings put the
  land off by over a twentieth and 100 pixels, the map is drawn again at a corrected scale.
- A district that covers no pixel's center gets a pixel that's water or that another district can
  spare. It's the first in reading order, in the smallest square that has one around the average of
  the district's corners, passing over any that would break rule 8. The district touches whatever is
  beside that pixel. One whose pixels all go to smaller districts is placed in the same way.
- Rule 8 puts a district with the very polygons that it meets, and not on another island of their
  district's, unless none of them has a pixel.
- Rule 14 is judged for every district at once, before any pixel is placed. A neighbor that has no
  pixel yet shares a district's body if all the land that it borders is there. A polygon whose pixels
  all go to smaller districts counts as covering no center. If several polygons would do, the pixel
  is by the largest. It's placed before those of rule 8, and in the same way, and a district that
  meets only that district's unseen polygons goes with it.
- Under rule 14, rocks that meet no other land don't count as shared just because a pixel of theirs
  is beside another district's, unless that's the land that the district's polygon leads to.
- A district can't spare its last pixel on a body of land that it shares with another.
- A chain of tiny districts between two islands may be divided between them.
- A real islet, which meets no district that covers a center, stays where it is. If its pixel is
  beside the coast, it joins the coast and trades like any other district. A district that rule 8
  places keeps off the water beside it, unless there's no other room.
- `--min-island` takes the small islands in turn, from the smallest up, and clears each unless it's
  the last that some district is on. Of two that are the same size, the later in reading order has
  its turn first. The mainland is an island like any other.
- Everything after the clearing goes by the land that's left, even the choice of colors. The picture
  keeps its size and its scale, so a pixel then stands for more people than was asked for.
- The N of `--min-island` is written in digits alone, so 10.0 and 1e3 are refused. It has no limit.
- Pixels that are left over from rounding the quotas go to the largest remainders, and to the
  earlier district in a tie.
- Districts that are linked by borders share their land in proportion to their quotas. So all the
  districts on a crowded island fall short alike, and the mainland shares the land that the island
  can't take. A district that's on several bodies of land takes its share where there's most to
  spare. If its islands are already more than that, it keeps only a sliver of the mainland.
- A surplus that can't be avoided is spread in the same way: the other linked districts share the
  land that's left in proportion to their quotas, even if that leaves none of them exact.
  On a map of over 1,000 districts, each may pay a pixel more, so that the furthest pay less.
- A district that starts under 25 pixels, and has to more than double, is rounded into a patch and
  doesn't keep its shape. The islands that it has to itself aren't counted in those sizes. But on a
  map with up to 1,000 such districts, the rounding is left out if only that makes the map exact.
- A map isn't traded again for a ward that the coast holds, if the ward's share is under 5 pixels.
- On a map of many thousands of districts, the search for land from far away stops once it has long
  been fruitless, so a little surplus may stay that could have been moved.
- A district with no people has a quota of 0, and keeps at least one pixel as a surplus. It gets no
  share of an island's spare land, unless every quota on that island is 0.
- A district that starts in several pieces may have them joined, or lose a piece to a neighbor. One
  piece may also drift onto the ground that another has left.
- Trading never leaves the total of the surpluses and shortfalls larger than it was, except to meet
  rule 9, since a thin district may need a few more pixels once land has been passed through it.
- Under `--degrees`, the map's edges are in the widest gap between its longitudes, so a country that
  crosses the 180th meridian is drawn whole. A shape that crosses it has to be cut there, as GeoJSON
  asks, since an edge from 179 to -179 goes the long way around.
- The picture has 8 pixels of water on each side. The table's rows are in the input's order.
- Each feature is a district, even if another has the same name.
- A population is a whole number from 0 to 10^15, and may be written as 1200.0. A name may be a
  whole number. A name that a spreadsheet would run as a formula gets a ' in front.
- These are refused: a district with no area, a map where nobody lives, a scale that leaves no room
  for some district, a latitude beyond a pole under `--degrees`, and a picture that would overwrite
  the input.
- On the sheet, each district is one path, in the table's order, and one unit is one pixel. No name
  can add markup, and a character that XML forbids is shown as U+FFFD.
- A district's class is 1 plus the number of breaks at or below its value. The key has every class,
  even an empty one, and never rounds a break. Values and breaks are read as 64-bit floats, so one
  that's too large for that is refused.
- Without `--breaks`, only districts with a value count. For each of one to four fifths of their
  people, the break is the value, other than the lowest, with nearest to that many people below it.
  The lower wins a tie, and repeats are dropped.
- A label's box lies wholly on its district, is at least a hundredth of the picture's longer side
  high, and is 0.6 of its height wide per character. It goes where there's most room, and grows to
  at most a sixtieth of that side. It's black or white, whichever is easier to read. A character is
  a Unicode code point.
- A district whose name is blank or fits nowhere gets its row number, in italics, since a name may
  be a number too. The note on districts with no label is left out if there are none.
- The key, the note and the list are below the map. The key's square stands for 1, 2 or 5 times a
  power of ten: the most that's within a fiftieth of all the people, or else one person.
- A district that's off its quota by over a tenth, and by over a pixel, is hatched. Under
  `--no-trade` there's no hatching and no square.
- The sheet is saved before the picture, so if it can't be saved, nothing is.
