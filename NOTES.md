# Notes

## Open questions
- **Do districts that meet only at a corner touch?** We say no. Two districts touch when they have
  pixels that share a side, and a district is in one piece when its pixels are linked side by side.
- **Is it the polygons' contacts that are kept, or the pixels'?** The pixels', as they are before
  the first trade. A border or a gap that's narrower than a pixel may be lost in the filling.
- **May the coast move?** We say no, since the quotas have to add up to the land. So an island
  keeps its size, and the table shows what it has too much or too little.

## Rules that must always hold
1. The quotas add up exactly to the number of land pixels, and each is within one pixel of the
   district's share of the people.
2. Trading never splits a district.
3. No district is erased, however small it is and however few people live there.
4. Districts that touched before the trading still touch, and no others do.
5. The areas in the table are the numbers of pixels in the picture, outlines included.
6. Land stays land, and water stays water.

## Other rules
- Where polygons overlap, the smaller district gets the pixel.
- A district that covers no pixel's center gets the nearest pixel that's water or that another
  district can spare. It touches whatever is beside that pixel.
- Pixels that are left over from rounding the quotas go to the largest remainders, and to the
  earlier district in a tie.
- Districts that are linked by borders share their land in proportion to their quotas. So all the
  districts on a crowded island fall short alike.
- A district with no people has a quota of 0, and keeps at least one pixel as a surplus.
- A district that starts in several pieces may have them joined, or lose a piece to a neighbor.
- Trading never leaves the total of the surpluses and shortfalls larger than it was.
- The picture has 8 pixels of water on each side. The table's rows are in the input's order.
- A population is a whole number from 0 to 10^15, and may be written as 1200.0. A name may be a
  whole number. A name that a spreadsheet would run as a formula gets a ' in front.
- These are refused: a district with no area, a map where nobody lives, a scale that leaves no room
  for some district, a latitude beyond a pole under `--degrees`, and a picture that would overwrite
  the input.
