// The two passes that every try at trading is made of. `approach` does the bulk of the work and
// keeps the shapes, and then `finish` makes the counts exact.
import ./board { Board }
import ./drift { Drift }
import ./grid { Label }
import ./plump { plump }
import ./relay
import ./specks { Specks }

// The drifting stops after this many rounds in a row that don't gain this part on the best so far.
const patience = 3
const min_gain = 0.002

// How long the specks may be plumped after each round of drifting, and after the last.
const sweeps_per_round = 4
pub const last_sweeps = 100

// Brings the districts near to their goals, which are indexed by label.
pub fn approach(edit board: Board, goals: [Int], specks: Specks) {
  if is_worth_drifting(board, goals, specks) {
    grow_tiny_districts(edit board, goals, specks)
    drift_toward(edit board, goals, specks)
  }

  plump(edit board, specks, goals, last_sweeps)
}

// Makes the counts exact, as far as it can.
pub fn finish(edit board: Board, goals: [Int], specks: Specks) {
  relay.settle(edit board, goals)

  // The relay can't shove, so it may be unable to reach a speck that's behind thin neighbors.
  if not specks.is_empty() and board.distance_from(goals) > 0 {
    plump(edit board, specks, goals, last_sweeps, priority: :areas)
    relay.settle(edit board, goals)
  }

  // Thin districts have now given what they can, but may still be holding up the land behind them.
  if board.distance_from(goals) > 0 { relay.settle(edit board, goals, crosses_walls: true) }
}

// A round of drifting is only accurate to a small part of a pixel along each border. A city's
// shortfall may be lost in that on a large map, but the relay can't open a city up.
fn is_worth_drifting(board: Board, goals: [Int], specks: Specks) -> Bool {
  board.distance_from(goals) > board.border_lengths.values().sum() / 6
    or specks.are_crowded(board, goals)
}

// Makes each undersized district large enough for the current to get a grip on. It leaves the
// specks, since the outer ones of a city would grow as threads and wall the rest in.
fn grow_tiny_districts(edit board: Board, goals: [Int], specks: Specks) {
  first_goals = List.filled_by(goals.size, label => {
    if specks.has(Label(label)) { return board.areas[label] }
    min(goals[label], max(board.areas[label], drift.min_area))
  })

  relay.settle(edit board, first_goals)
}

// Progress has two measures. Where districts are only a few pixels wide, rounding hides the gains
// in the misfit, but the haul still shows that land is getting to the right part of the map.
fn drift_toward(edit board: Board, goals: [Int], specks: Specks) {
  var drifting = Drift.new(board, may_shove: not specks.is_empty()), setbacks = 0
  var least_misfit = misfit(board, goals), least_haul = F64.infinity()
  while setbacks < patience and is_worth_drifting(board, goals, specks) {
    haul = drifting.run_round(edit board, goals)
    plump(edit board, specks, interim_targets(board, goals, specks), sweeps_per_round)
    hauls_less = set_record(edit least_haul, haul)
    fits_better = set_record(edit least_misfit, misfit(board, goals))
    setbacks = if hauls_less or fits_better { 0 } else { setbacks + 1 }
  }
}

// Between rounds the areas are left to the current, once a speck is large enough to feel it.
fn interim_targets(board: Board, goals: [Int], specks: Specks) -> List<Int> {
  List.filled_by(board.areas.size, label => {
    if not specks.has(Label(label)) { return board.areas[label] }
    max(board.areas[label], min(goals[label], specks.area_to_drift(Label(label))))
  })
}

// Returns whether the latest value is clearly below the record, and if so keeps it. A value below
// zero can only be rounding noise, and would otherwise beat itself for ever.
fn set_record(edit record: F64, latest: F64) -> Bool {
  if not (0.0 <= latest < (1.0 - min_gain) * record) { return false }
  record = latest
  true
}

// Weighs each district's error by how many times too large or small it is. So a tiny city that
// doubles counts as progress, though it has gained few pixels.
pub fn misfit(board: Board, goals: [Int]) -> F64 {
  var total = 0.0
  for label in 1..goals.size {
    (area, goal) = (F64(board.areas[label]), F64(goals[label]))
    total += (goal - area) * ((goal + 1.0) / (area + 1.0)).ln()
  }

  total
}
