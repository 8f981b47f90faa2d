// Fits the tiles together, so that their positions agree with the matched offsets as well as they
// can.
import graph
import math
import ./layer { Layer, Offset }
import ./squares
import ./strips { Frame }

// Where a tile's top left pixel is. Tiles in one group are tied together by matches, and only the
// stage relates one group to another.
pub data Position { x: F64, y: F64, group: Int }

data Link { first: Int, second: Int, offset: Offset }

// Returns each tile's position, row by row. This is the least-squares fit in which each group is,
// on average, where the stage put it.
pub fn fit(current: Layer, frame: Frame) -> List<Position> {
  grid = current.grid
  links = grid.seams().filter_map(seam => {
    offset = try squares.matched_offset(current, seam)
    Link { first: grid.index_of(seam.first), second: grid.index_of(seam.second()), offset }
  })

  var groups = graph.UnionFind.new()
  for link in links { _ = groups.union(link.first, link.second) }
  labels = groups.labels(grid.tile_count())

  xs = solve(grid.tile_count(), links, offset => offset.x)
  ys = solve(grid.tile_count(), links, offset => offset.y)
  grid.spots().map(spot => {
    index = grid.index_of(spot)
    Position {
      x: F64(spot.column * (frame.width - frame.overlap)) + xs[index],
      y: F64(spot.row * (frame.height - frame.overlap)) + ys[index],
      group: labels[index],
    }
  })
}

// Finds each tile's correction along one axis, by conjugate gradients on the normal equations.
// Every step adds up to zero over each group, so no group moves as a whole.
fn solve(count: Size, links: [Link], axis: fn(Offset) -> F64) -> List<F64> {
  var corrections = List.filled(count, 0.0)
  var residual = net_pull(count, links, link => axis(link.offset))
  var direction = copy residual
  var error = math.dot(residual, residual)

  // Rounding errors grow with the offsets, so the goal has to as well.
  goal = max(1e-14, 1e-20 * error)
  while error > goal {
    response = net_pull(count, links, link => direction[link.second] - direction[link.first])
    step = error / math.dot(direction, response)
    for at in 0..count {
      corrections[at] += step * direction[at]
      residual[at] -= step * response[at]
    }

    last_error = replace(edit error, math.dot(residual, residual))
    for at in 0..count {
      direction[at] = residual[at] + error / last_error * direction[at]
    }
  }

  corrections
}

// Adds up, for each tile, how hard its links push it forward.
fn net_pull(count: Size, links: [Link], stretch: fn(Link) -> F64) -> List<F64> {
  var pull = List.filled(count, 0.0)
  for link in links {
    amount = stretch(link)
    pull[link.first] -= amount
    pull[link.second] += amount
  }

  pull
}
