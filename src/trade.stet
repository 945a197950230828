// Trades border pixels until the districts' areas are as near to their quotas as it can get them.
// `balance` and `Job.trade` give the order of the stages. Each retry works on a board of its own,
// which replaces the real one only if it's better.
import ./board { Board }
import ./footholds
import ./goals { reachable_goals }
import ./grid { Grid, Label }
import ./jams
import ./passes { approach, finish }
import ./pry { pry }
import ./relay
import ./shortfall
import ./specks { Specks }

// With more specks than this, a map has no hope of coming out exact unless they're plumped.
const max_plain_specks = 1000

// How often the districts that are short may take their last pixels from behind a wall.
const max_loans = 3

// What the trading starts from and aims at. The lists are indexed by label.
type Job {
  first: read Grid,
  quotas: [Int],

  // The areas that are nearest to the quotas, given that land can't cross water.
  goals: List<Int>,

  // The total of the surpluses and shortfalls before any trading.
  first_distance: Int,
}

// The quotas are indexed by label.
pub fn balance(grid: Grid, quotas: [Int]) -> Board {
  var board = Board.new(copy grid, quotas.size - 1)
  (goals, first_distance) = (reachable_goals(board, quotas), board.distance_from(quotas))
  specks = Specks.find(board, goals)
  job = Job { first: grid, quotas, goals, first_distance }

  job.trade(edit board, specks)
  if not job.is_done(board) { job.retry_without_plumping(edit board, specks) }
  if not job.is_done(board) { job.retry_across_water(edit board) }
  if not job.is_done(board) { shortfall.even_out(edit board, quotas, first_distance) }
  board
}

// The board starts as a copy of the first grid.
fn Job.trade(self, edit board: Board, specks: Specks) {
  approach(edit board, @goals, specks)
  jams.clear_capes(edit board, @first, @goals, specks)
  finish(edit board, @goals, specks)
  jams.clear_spits(edit board, @first, @goals, specks)

  // On a very cramped map, drifting can tangle the districts. The relay alone never makes things
  // worse.
  if @is_worse_than_first(board) {
    board = @first_board()
    finish(edit board, @quotas, @no_specks())
  }
}

// Plump specks press their neighbors thin, which can cost a few pixels. An exact map comes first,
// so if there may be one, this treats them like any other district.
fn Job.retry_without_plumping(self, edit board: Board, specks: Specks) {
  may_be_exact = @goals == @quotas and 0 < specks.count() <= max_plain_specks
  if not may_be_exact { return }
  var trial = @first_board()
  @trade(edit trial, @no_specks())
  if @is_done(trial) { board = trial }
}

// Neighbors that share several bodies of land may have to trade one way on one, and back on
// another. That may take a foothold on one that a district has lost.
fn Job.retry_across_water(self, edit board: Board) {
  var trial = copy board
  @settle_past_walls(edit trial)
  if not @is_done(trial) { @retry_with_footholds(edit trial) }
  if @is_nearer(trial, board) and not @is_worse_than_first(trial) { board = trial }
}

fn Job.retry_with_footholds(self, edit board: Board) {
  var trial = footholds.restore(board, @first, @goals) else return
  @settle_past_walls(edit trial)
  if @is_nearer(trial, board) { board = trial }
}

// The last few pixels are too few to move a wall. So the districts that are short borrow them from
// behind it, in case the relay can make that up to the others by another way.
fn Job.settle_past_walls(self, edit board: Board) {
  relay.settle_by_pieces(edit board, @goals)
  for _ in 0..max_loans {
    short = List
      .filled_by(@goals.size, label => Label(label))
      .filter(label => board.areas[label] < @goals[label])

    // The others have no weight, so they lend even if that leaves them short for now.
    var trial = copy board, weights = List.filled(@goals.size, 0)
    for label in short { weights[label] = @goals[label] }
    if not pry(edit trial, short, @goals, weights) { return }
    relay.settle_by_pieces(edit trial, @goals)
    if not @is_nearer(trial, board) { return }
    board = trial
  }
}

fn Job.is_done(self, board: Board) -> Bool { board.distance_from(@goals) == 0 }

fn Job.is_nearer(self, trial: Board, board: Board) -> Bool {
  trial.distance_from(@goals) < board.distance_from(@goals)
}

fn Job.is_worse_than_first(self, board: Board) -> Bool {
  board.distance_from(@quotas) > @first_distance
}

fn Job.first_board(self) -> Board { Board.new(copy @first, @quotas.size - 1) }

fn Job.no_specks(self) -> Specks { Specks.empty(@quotas.size - 1) }
