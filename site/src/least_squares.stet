// Finds the moves of some points that best meet a set of wishes, each about a few of them.
import ./geometry { Vec, vec }

// A wish's measure grows by `slope.dot(move)` when this point moves.
pub data Term { point: Size, slope: Vec }

// The lower half of the normal equations. `rows[i]` runs leftward from the diagonal, only as far as
// it has anything in it. The rows stay short if points that share a wish have close numbers.
pub type Wishes { rows: List<List<F64>>, targets: List<F64> }

pub fn Wishes.new(points: Size) -> Wishes {
  Wishes { rows: List.filled(2 * points, [0.0]), targets: List.filled(2 * points, 0.0) }
}

// Wishes that the terms add up to `change`.
pub fn Wishes.add(edit self, terms: [Term], change: F64, weight: F64) {
  for term in terms {
    for axis in 0..2 {
      row = 2 * term.point + axis
      pull = weight * term.slope.component(axis)
      @targets[row] += pull * change
      for other in terms {
        @add_at(row, 2 * other.point, pull * other.slope.x)
        @add_at(row, 2 * other.point + 1, pull * other.slope.y)
      }
    }
  }
}

// Wishes that one point moves by `move`.
pub fn Wishes.add_move(edit self, point: Size, move: Vec, weight: F64) {
  @add([Term { point, slope: vec(1.0, 0.0) }], move.x, weight)
  @add([Term { point, slope: vec(0.0, 1.0) }], move.y, weight)
}

fn Wishes.add_at(edit self, row: Int, column: Int, amount: F64) {
  if column > row { return }
  edit entries = @rows[row]
  while entries.size <= row - column { entries.push(0.0) }
  entries[row - column] += amount
}

// Every point needs an `add_move`, however weak, or the answer isn't unique.
pub fn Wishes.solve(take self) -> List<Vec> {
  Wishes { rows, targets } = take self
  lower = cholesky(rows)
  var moves = targets
  for i, row in lower {
    for back in 1..row.size { moves[i] -= row[back] * moves[i - back] }
    moves[i] /= row[0]
  }

  for i, row in reverse lower {
    moves[i] /= row[0]
    for back in 1..row.size { moves[i - back] -= row[back] * moves[i] }
  }

  List.filled_by(moves.size / 2, i => vec(moves[2 * i], moves[2 * i + 1]))
}

fn cholesky(take rows: List<List<F64>>) -> List<List<F64>> {
  var lower = List<List<F64>>()
  for i, entries in take rows {
    var row = entries
    for back in reverse 1..row.size {
      earlier = lower[i - back]
      var rest = row[back]
      for k in 1..min(earlier.size, row.size - back) { rest -= row[back + k] * earlier[k] }
      row[back] = rest / earlier[0]
    }

    row[0] = (row[0] - row[1..].sum(entry => entry * entry)).sqrt()
    lower.push(row)
  }

  lower
}

test "a spring between two anchored points shares out its stretch" {
  var wishes = Wishes(3)
  for point in 0..3 { wishes.add_move(point, vec(0.0, F64(point)), 1.0) }
  apart = [Term { point: 2, slope: vec(1.0, 0.0) }, Term { point: 0, slope: vec(-1.0, 0.0) }]
  wishes.add(apart, 9.0, 1.0)

  moves = wishes.solve()
  for i, expected in [vec(-3.0, 0.0), vec(0.0, 1.0), vec(3.0, 2.0)] {
    expect geometry.distance(moves[i], expected) < 1e-9
  }
}
