// Finds the pressures in a network of vessels and pipes, given what's pumped into each vessel.
//
// It uses conjugate gradients, with a modified incomplete Cholesky factor as the preconditioner.
// The pipes never change, so the factor is worked out once.
import graph
import math

// A pipe carries its width times the difference in pressure between its ends.
pub data Pipe { from: u32, to: u32, width: F64 } where from < to

// Every vessel leaks a little, which keeps the factor from dividing by zero.
const leak = 1e-9

// How much of what the factor leaves out is made up for on its diagonal.
const compensation = 0.98

// The flows are only followed for a moment before they're worked out again, so rough ones will do.
const tolerance = 0.01
const max_iterations = 500

pub type Network {
  pub readonly pipes: List<Pipe>,
  pub readonly pressures: List<F64>,
  pub readonly volumes: List<F64>,

  // Vessels that are linked by pipes have the same number here.
  bodies: List<Size>,

  // The factor, with an entry for each vessel and one for each pipe.
  pivots: List<F64>,
  couplings: List<F64>,
}

pub fn Network.new(take volumes: List<F64>, take pipes: List<Pipe>) -> Network {
  require volumes.all(volume => volume > 0.0)

  pipes.sort_by_int(pipe => Int(pipe.from))
  var linked = graph.UnionFind.new()
  var pivots = List.filled(volumes.size, leak), onward = List.filled(volumes.size, 0.0)
  for pipe in pipes {
    _ = linked.union(pipe.from, pipe.to)
    pivots[pipe.from] += pipe.width
    pivots[pipe.to] += pipe.width
    onward[pipe.from] += pipe.width
  }

  var couplings = List<F64>()
  for pipe in pipes {
    coupling = pipe.width / pivots[pipe.from]
    pivots[pipe.to] -= coupling * (pipe.width + compensation * (onward[pipe.from] - pipe.width))
    couplings.push(coupling)
  }

  bodies = List.filled_by(volumes.size, vessel => linked.find(vessel))
  Network { pressures: List.filled(volumes.size, 0.0), pipes, volumes, bodies, pivots, couplings }
}

pub fn Network.flow(self, pipe: Pipe) -> F64 {
  pipe.width * (@pressures[pipe.from] - @pressures[pipe.to])
}

// A closed body can't gain or lose on the whole, so this takes its net inflow back from all of its
// vessels, by their volumes.
pub fn Network.cancel_net_inflows(self, edit inflows: [F64]) {
  var net = List.filled(inflows.size, 0.0), volume = List.filled(inflows.size, 0.0)
  for vessel, body in @bodies {
    net[body] += inflows[vessel]
    volume[body] += @volumes[vessel]
  }

  for vessel, body in @bodies {
    inflows[vessel] -= net[body] * @volumes[vessel] / volume[body]
  }
}

// Adjusts the pressures until the pipes carry away each vessel's inflow. The inflows of each body
// have to add up to zero. It starts from the last answer, so it's quickest if they've changed
// little.
pub fn Network.solve(edit self, inflows: [F64]) {
  good_enough = tolerance * tolerance * math.dot(inflows, inflows)
  if good_enough == 0.0 { return @pressures.fill(0.0) }

  var outflows = List.filled(inflows.size, 0.0), guess = List.filled(inflows.size, 0.0)
  @measure_outflows(@pressures, edit outflows)
  var residuals = List.filled_by(inflows.size, vessel => inflows[vessel] - outflows[vessel])
  @precondition(residuals, edit guess)
  var direction = copy guess, error = math.dot(residuals, guess)
  for _ in 0..max_iterations {
    if math.dot(residuals, residuals) <= good_enough { return }
    @measure_outflows(direction, edit outflows)
    step = error / math.dot(direction, outflows)
    for vessel, edit pressure in @pressures { pressure += step * direction[vessel] }
    for vessel, edit residual in residuals { residual -= step * outflows[vessel] }

    @precondition(residuals, edit guess)
    previous = replace(edit error, math.dot(residuals, guess))
    for vessel, edit part in direction { part = guess[vessel] + error / previous * part }
  }
}

fn Network.measure_outflows(self, pressures: [F64], edit outflows: [F64]) {
  for vessel, edit outflow in outflows { outflow = leak * pressures[vessel] }
  for pipe in @pipes {
    flow = pipe.width * (pressures[pipe.from] - pressures[pipe.to])
    outflows[pipe.from] += flow
    outflows[pipe.to] -= flow
  }
}

// Guesses the pressures for these inflows, by one pass down the factor and one back up.
fn Network.precondition(self, inflows: [F64], edit guess: [F64]) {
  guess.copy_from(inflows)
  for i, pipe in @pipes { guess[pipe.to] += @couplings[i] * guess[pipe.from] }
  for vessel, edit part in guess { part /= @pivots[vessel] }
  for i, pipe in reverse @pipes { guess[pipe.from] += @couplings[i] * guess[pipe.to] }
}
