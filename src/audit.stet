// Checks that the sweep gave each ring its own ground, by measuring the rings without it.
//
// Counted once for each turn, a ring's trapezoids add up to the area that the shoelace formula gets
// from its corners. A sum for each ring would be slow where many overlap, so there's just one, in
// which each ring has its own weight. Ground that went to the wrong rings has the wrong weight.
import big { Integer, Nat }
import random
import ./area { Area }
import ./geometry { Ring, Trapezoid }
import ./sweep
import ./windings { Windings }

// Weights are drawn from so many that two sets of rings almost never weigh the same.
const max_weight = 1 << 30

// `balance` is the weighted area of the trapezoids so far, less that of the rings.
type Audit { weights: List<Int>, balance: Area }

// This is negative for a ring that runs clockwise.
fn doubled_area(ring: Ring) -> i128 {
  var doubled = i128(0)
  for at, from in ring {
    to = ring[(at + 1) % ring.size]
    doubled += from.x * to.y - to.x * from.y
  }

  doubled
}

fn Audit.new(rings: [Ring]) -> Audit {
  var rng = random.new(1), audit = Audit { weights: [], balance: Area.zero() }
  for ring in rings {
    weight = 1 + rng.below(max_weight)
    audit.weights.push(weight)
    audit.balance.add_fraction(
      Integer.from_i128(doubled_area(ring)).mul_int(-weight),
      Nat.from_u64(2),
    )
  }

  audit
}

fn Audit.add(edit self, trapezoid: Trapezoid, windings: Windings) {
  weight = windings.list.sum(winding => winding.turns * @weights[winding.ring])
  trapezoid.add_to(edit @balance, weight)
}

fn Audit.is_balanced(self) -> Bool { @balance.is_zero() }

// Does what `sweep.slice` does, but only returns if the trapezoids add up to the rings.
pub fn checked_slice<E>(rings: [Ring], visit: fn(Trapezoid, Windings) fails E) {
  claim if succeeds { last Audit.is_balanced returned true } except [visit]

  var audit = Audit(rings)
  sweep.slice(rings, (trapezoid, windings) => {
    audit.add(trapezoid, windings)
    visit(trapezoid, windings)
  })

  if not audit.is_balanced() { panic("the trapezoids don't add up to the outlines") }
}
