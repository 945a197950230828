fn network(vessels: Size, pipes: [(u32, u32, F64)]) -> Network {
  Network.new(List.filled(vessels, 1.0), pipes.map(((from, to, width)) => Pipe { from, to, width }))
}

// Returns the flows in the order of the pipes' first vessels.
fn flows(take network: Network, inflows: [F64]) -> List<Text> {
  network.solve(inflows)
  network.pipes.map(pipe => network.flow(pipe).to_fixed(1))
}

test "a chain passes the flow along" {
  expect flows(network(3, [(1, 2, 5.0), (0, 1, 1.0)]), [4.0, -1.0, -3.0]) == ["4.0", "3.0"]
}

test "the wider route carries more" {
  diamond = network(4, [(0, 1, 1.0), (0, 2, 3.0), (1, 3, 1.0), (2, 3, 3.0)])
  expect flows(diamond, [4.0, 0.0, 0.0, -4.0]) == ["1.0", "3.0", "1.0", "3.0"]
}

test "the flow stops when the pumps do" {
  var pair = network(2, [(0, 1, 1.0)])
  pair.solve([1.0, -1.0])
  expect flows(pair, [0.0, 0.0]) == ["0.0"]
}

test "each body's net inflow is canceled separately" {
  var inflows: List<F64> = [4.0, 0.0, 7.0]
  Network.new([1.0, 3.0, 2.0], [Pipe { from: 0, to: 1, width: 1.0 }])
    .cancel_net_inflows(edit inflows)
  expect inflows == [3.0, -3.0, 0.0]
}

test "in any network, the pipes carry away nearly all of the inflow" (
  links: List<(u8, u8, u8)>,
  pumps: [i8; 12],
) {
  var pipes = List<(u32, u32, F64)>()
  for (a, b, width) in links {
    if a % 12 < b % 12 { pipes.push((a % 12, b % 12, F64(width % 8 + 1))) }
  }

  var tangle = network(12, pipes), left = pumps.map(pump => F64(pump))
  tangle.cancel_net_inflows(edit left)
  pumped = left.sum(inflow => inflow.abs())
  tangle.solve(left)
  for pipe in tangle.pipes {
    left[pipe.from] -= tangle.flow(pipe)
    left[pipe.to] += tangle.flow(pipe)
  }

  expect left.sum(inflow => inflow.abs()) <= 0.05 * pumped + 1e-6
}

test "a fork's far ends are solved as well as its stem" {
  fork = network(3, [(0, 1, 1.0), (0, 2, 1.0)])
  expect flows(fork, [0.3, 4.3, -4.6]) == ["-4.3", "4.6"]
}
