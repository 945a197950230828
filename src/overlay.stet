// The districts' polygons as they lie over a grid that they've been filled into.
import ./district { District }
import ./frame { Frame }
import ./grid { Grid, Label }
import ./meetings { Plot }

// Districts meet if they come within this part of a pixel.
const meeting_gap = 0.01

pub data Overlay {
  districts: [District],
  frame: Frame,

  // The pixel that each castaway has been given, which stands in for its hidden plots. So a
  // district that meets one of those goes where the castaway has landed.
  landings: Map<Label, Int> = Map(),
}

// Returns how near two polygons have to come to meet, in the units of their coordinates.
pub fn Overlay.gap(self) -> F64 { meeting_gap / @frame.scale }

// Returns pixels of a plot, with at least one on each body of land where the plot shows. They're
// the first of each of its runs, unless smaller districts have covered the run.
pub fn Overlay.sample(self, grid: Grid, plot: Plot) -> List<Int> {
  pixels = @frame.find_runs(grid, plot.shape(@districts))
    .filter(((start, end)) => grid.labels[start..end].has(plot.district))
    .map(((start, _)) => start)
  if pixels.is_empty() and @landings.get(plot.district) is some(pixel) { [pixel] } else { pixels }
}
