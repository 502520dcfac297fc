import ./geometry { max_meters }
import ./shapes { SmallRings, box, placed, ring }

data Piece { trapezoid: Trapezoid, windings: Windings }

// A territory, and two outlines in it that cross between whole meters. The second runs clockwise.
fn sample() -> List<Ring> {
  [box(-1, -1, 9, 9), ring([(0, 0), (7, 2), (1, 5)]), ring([(2, 0), (3, 8), (6, 1)])]
}

fn pieces_of(rings: [Ring]) -> List<Piece> {
  var pieces = List<Piece>()
  sweep.slice(rings, (trapezoid, windings) => pieces.push(Piece { trapezoid, windings }))
  pieces
}

fn balances(rings: [Ring], pieces: [Piece]) -> Bool {
  var audit = Audit(rings)
  for piece in pieces { audit.add(piece.trapezoid, piece.windings) }
  audit.is_balanced()
}

test "a right slicing passes, even across the whole grid" (small: SmallRings, is_huge: Bool) {
  spread = if is_huge { max_meters - 3 } else { 0 }
  rings = placed(small, near => near + near.sign() * spread)
  expect balances(rings, pieces_of(rings))
}

test "a trapezoid that's lost or repeated is noticed" {
  pieces = pieces_of(sample())
  expect balances(sample(), pieces)
  for at, piece in pieces {
    expect not balances(sample(), pieces[..at] + pieces[at + 1..])
    expect not balances(sample(), pieces + [piece])
  }
}

test "a trapezoid that's given to other rings is noticed, though the total area is right" {
  pieces = pieces_of(sample())
  for at, piece in pieces {
    for other in pieces {
      var moved = copy pieces
      moved[at].windings = other.windings
      expect balances(sample(), moved) == (other.windings == piece.windings)
    }
  }
}
