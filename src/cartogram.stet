// Turns districts into a picture, a sheet and a table of its areas.
import csv
import ./audit
import ./district { District }
import ./grid { Grid, Label, max_districts }
import ./islands
import ./picture { Paint }
import ./quota
import ./raster
import ./rules
import ./shading { Shading }
import ./sheet
import ./svg { css }
import ./trade

pub type PeoplePerPixel = F64 where it > 0.0 and it.is_finite(), "must be a number above 0"

pub table Problem    | message: LogLine {
  too_many_districts | "there are more than 65,535 districts"
  no_people          | "nobody lives in any district"
  too_large          | "the picture would have over 2^30 pixels: raise --people-per-pixel"
  too_small          | "there are too few pixels for the districts: lower --people-per-pixel"
}

// The lists are indexed by label, so each starts with an entry for the water.
pub type Cartogram { grid: Grid, quotas: List<Int>, paints: List<Paint> }
  claim @quotas.size > 0 and @quotas[1..].sum() == @grid.land()
  claim @grid.has_districts(@quotas.size - 1)
  claim @paints.size == @quotas.size and picture.tell_apart(@paints)
  claim @grid.labels.size == @grid.width * @grid.height
  claim every method { @quotas == old @quotas and @paints == old @paints }

  // This holds because the audit checks it, and the program stops if that fails.
  claim every method {
    any has_moved: List<Bool> { rules.are_kept(old @grid, @grid, has_moved) }
  }

// Draws the districts in their real shapes, clears the small islands, and works out the quotas.
pub fn Cartogram.new(
  districts: [District],
  people_per_pixel: PeoplePerPixel,
  min_island: Int = 1,
) -> Cartogram {
  claim if succeeds {
    last raster.rasterize returned drawn and islands.are_cleared(drawn, result.grid, min_island)
  }

  claim if succeeds { result.quotas.size == districts.size + 1 }
  claim if succeeds {
    every i, district in districts {
      quota.is_within_a_pixel(
        result.quotas[i + 1],
        result.grid.land() * district.population,
        districts.sum(each => each.population),
      )
    }
  }

  if districts.size > max_districts { fail Problem.too_many_districts }
  populations = districts.map(district => district.population)
  if not populations.any(population => population > 0) { fail Problem.no_people }

  people = populations.sum(population => F64(population))
  var grid = raster.rasterize(districts, people / people_per_pixel) catch e {
    match e {
      :too_large => fail Problem.too_large
      :too_small => fail Problem.too_small
    }
  }

  islands.clear_small(edit grid, min_island, districts.size)

  land = grid.count_areas(districts.size)[1..].sum()
  quotas = [0] + quota.apportion(land, populations)
  paints = picture.choose_paints(grid, Label(districts.size))
  Cartogram { grid, quotas, paints }
}

pub fn Cartogram.balance(edit self) {
  // The pixels that are let off as having moved are the ones that the board noted.
  claim last trade.balance returned board and rules.are_kept(old @grid, @grid, board.has_moved)

  traded = trade.balance(@grid, @quotas)
  if not audit.keeps_the_rules(@grid, traded.grid, traded.has_moved, @quotas.size - 1) {
    panic("a trade broke the rules")
  }

  proof rules.keep_the_districts(@grid, traded.grid, @quotas.size - 1)
  @grid = traded.grid
}

pub fn Cartogram.png(self) -> List<u8> {
  claim result == picture.draw(@grid, @paints)

  picture.draw(@grid, @paints)
}

pub fn Cartogram.svg(self, districts: [District], shading: Shading?, is_traded: Bool) -> Text {
  require districts.size == @quotas.size - 1
  proved require if shading is some(shaded) { shaded.is_true_of(districts) }
  claim last sheet.draw(drawn, named, painted, _, shown) returned file
    and identical((drawn, named, painted, shown), (@grid, districts, @paints[..], shading))
    and result == file

  sheet.draw(@grid, districts, @paints, if is_traded { @quotas } else { none }, shading)
}

// The quotas add up to the number of pixels in the picture that aren't white.
pub proof fn quotas_fill_the_picture(map: Cartogram) {
  claim map.quotas[1..].sum()
    == picture.colors(map.grid, map.paints).count(color => color != picture.water_color)

  picture.shows_the_land(map.grid, map.paints)
}

// The areas are counted afresh from the grid that the picture is drawn from.
pub fn Cartogram.csv(self, districts: [District], shading: Shading? = none) -> Text {
  require districts.size == @quotas.size - 1

  // After the header, each district has one line, in order.
  claim write_line.calls.size == districts.size + 1
  claim before write_line(_, cells, _) {
    label = write_line.calls.size
    label == 0 or (label <= districts.size and @is_row(cells, districts[label - 1], label))
  }

  areas = @grid.count_areas(districts.size)
  var table = ""
  write_line(
    edit table,
    ["district", "population", "quota", "pixels", "surplus", "shortfall", "fill", "outline"],
    shading.map(_ => "class"),
  )

  for i, district in districts {
    invariant write_line.calls.size == i + 1

    (area, quota, paint) = (areas[i + 1], @quotas[i + 1], @paints[i + 1])
    proof picture.shows_the_area(@grid, @paints, i + 1)
    write_line(
      edit table,
      [
        district.name,
        "{district.population}",
        "{quota}",
        "{area}",
        "{max(area - quota, 0)}",
        "{max(quota - area, 0)}",
        css(paint.fill),
        css(paint.outline),
      ],
      shading.map(shaded => shaded.cell(i)),
    )
  }

  table
}

// Whether the cells are true of a district, going by the colors of the picture.
spec fn Cartogram.is_row(self, cells: [Text], district: District, label: Int) -> Bool {
  require 0 < label < @quotas.size

  (quota, Paint { fill, outline }) = (@quotas[label], @paints[label])
  pixels = picture.colors(@grid, @paints).count(color => color == fill or color == outline)
  cells.size == 8
    and cells[0] == district.name
    and cells[1] == signed_decimal(district.population)
    and cells[2] == signed_decimal(quota)
    and cells[3] == signed_decimal(pixels)
    and cells[4] == signed_decimal(if pixels > quota { pixels - quota } else { 0 })
    and cells[5] == signed_decimal(if pixels < quota { quota - pixels } else { 0 })
    and cells[6] == css(fill)
    and cells[7] == css(outline)
}

// The class goes in by hand, since the writer would quote it, as it does every cell after a color.
fn write_line(edit table: Text, cells: [Text], class: Text?) {
  var writer = csv.Writer.for_people(',', line_ending: :lf)
  for cell in cells { writer.write_cell(cell) }
  writer.end_row()
  line = writer.take_text()
  table.add(if class is some(last) { "{line.trim_suffix("\n")},{last}\n" } else { line })
}
