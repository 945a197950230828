// Turns districts into a picture and a table of its areas.
import csv
import ./audit
import ./district { District }
import ./grid { Grid, Label, max_districts }
import ./picture { Paint }
import ./png { Color }
import ./quota
import ./raster
import ./rules
import ./trade

pub type PeoplePerPixel = F64 where it > 0.0 and it.is_finite(), "must be a number above 0"

pub table Problem    | message: LogLine {
  too_many_districts | "there are more than 65,535 districts"
  no_people          | "nobody lives in any district"
  too_large          | "the picture would have over 2^30 pixels: raise --people-per-pixel"
  too_small          | "there are too few pixels for the districts: lower --people-per-pixel"
}

// The lists are indexed by label, so each starts with an entry for the water.
pub type Cartogram { grid: Grid, quotas: List<Int>, paints: List<Paint> }
  claim @quotas.size > 0 and @quotas[1..].sum() == @grid.land()
  claim @grid.has_districts(@quotas.size - 1)
  claim every method { @quotas == old @quotas and @paints == old @paints }

// Draws the districts in their real shapes, and works out their quotas.
pub fn Cartogram.new(districts: [District], people_per_pixel: PeoplePerPixel) -> Cartogram {
  claim if succeeds { result.quotas.size == districts.size + 1 }
  claim if succeeds {
    every i, district in districts {
      quota.is_within_a_pixel(
        result.quotas[i + 1],
        result.grid.land() * district.population,
        districts.sum(each => each.population),
      )
    }
  }

  if districts.size > max_districts { fail Problem.too_many_districts }
  populations = districts.map(district => district.population)
  if not populations.any(population => population > 0) { fail Problem.no_people }

  people = populations.sum(population => F64(population))
  grid = raster.rasterize(districts, people / people_per_pixel) catch e {
    match e {
      :too_large => fail Problem.too_large
      :too_small => fail Problem.too_small
    }
  }

  land = grid.count_areas(districts.size)[1..].sum()
  quotas = [0] + quota.apportion(land, populations)
  paints = picture.choose_paints(grid, Label(districts.size))
  Cartogram { grid, quotas, paints }
}

pub fn Cartogram.balance(edit self) {
  claim any has_moved: List<Bool> { rules.are_kept(old @grid, @grid, has_moved) }

  traded = trade.balance(@grid, @quotas)
  if not audit.keeps_the_rules(@grid, traded.grid, traded.has_moved, @quotas.size - 1) {
    panic("a trade broke the rules")
  }

  proof rules.keep_the_land(@grid, traded.grid, @quotas.size - 1)
  @grid = traded.grid
}

pub fn Cartogram.png(self) -> List<u8> { picture.draw(@grid, @paints) }

// The areas are counted afresh from the grid that the picture is drawn from.
pub fn Cartogram.csv(self, districts: [District]) -> Text {
  areas = @grid.count_areas(districts.size)
  var writer = csv.Writer.for_people(',', line_ending: :lf)
  writer.write_row([
    "district", "population", "quota", "pixels", "surplus", "shortfall", "fill", "outline",
  ])

  for i, district in districts {
    (area, quota, paint) = (areas[i + 1], @quotas[i + 1], @paints[i + 1])
    writer.write_cell(district.name)
    for count in [district.population, quota, area, max(area - quota, 0), max(quota - area, 0)] {
      writer.write_cell("{count}")
    }

    for color in [paint.fill, paint.outline] { writer.write_cell(css(color)) }
    writer.end_row()
  }

  writer.take_text()
}

fn css(color: Color) -> Text { "#{Int(color).hex(6)}" }
