// What it means to be one's own mirror image. A ball's twin is as far from the other end of the
// row, so a middle ball is its own twin.
import ./ball { Ball }
import ./ledger { Amount, Body, Ledger, Percent, are_bodies_of, has_no_pull }

pub fn is_mirrored(balls: [Ball], offsets: [Int], bodies: [Body]) -> Bool {
  proved require offsets.size == balls.size and are_bodies_of(balls, bodies)
  claim result == is_own_mirror(balls, offsets, bodies)

  last = balls.size - 1
  balls.size.all_below(i => {
    offsets[i] == -offsets[last - i]
      and bodies[i].velocity == -bodies[last - i].velocity
      and balls[i].weight == balls[last - i].weight
      and balls[i].material == balls[last - i].material
      and (i == last or balls[i].gap == balls[last - 1 - i].gap)
  })
}

pub spec fn is_own_mirror(balls: [Ball], offsets: [Int], bodies: [Body]) -> Bool {
  is_mirrored_row(balls) and are_opposite(offsets) and move_as_twins(bodies)
}

// The row reads the same from either end. The last ball's gap isn't between two balls.
pub spec fn is_mirrored_row(balls: [Ball]) -> Bool {
  (every i, ball in balls {
    ball.material == balls[balls.size - 1 - i].material
      and ball.weight == balls[balls.size - 1 - i].weight
  }) and every i in 0..balls.size - 1 { balls[i].gap == balls[balls.size - 2 - i].gap }
}

pub spec fn are_opposite(offsets: [Int]) -> Bool {
  every i, offset in offsets { offset == -offsets[offsets.size - 1 - i] }
}

// Each ball's velocity is the opposite of its twin's, so a middle ball is still.
pub spec fn move_as_twins(bodies: [Body]) -> Bool {
  every i, body in bodies {
    body.weight == bodies[bodies.size - 1 - i].weight
      and body.velocity == -bodies[bodies.size - 1 - i].velocity
  }
}

pub spec fn is_mirrored_ledger(ledger: Ledger) -> Bool {
  move_as_twins(ledger.bodies) and every i, account in ledger.accounts {
    account == ledger.accounts[ledger.accounts.size - 1 - i]
  }
}

// Pushes at a contact and at its twin at the same time.
pub fn push_twins(edit ledger: Ledger, contact: Int, wanted: Amount, springiness: Percent) {
  require 0 <= 2 * contact < ledger.accounts.size
  proved require is_mirrored_ledger(ledger)
  claim is_mirrored_ledger(ledger)
  claim ledger.before == old ledger.before and has_no_pull(old ledger.bodies, ledger.bodies)

  // No other ball is touched.
  claim every i, body in ledger.bodies {
    min(i, ledger.accounts.size - i) - contact is 0 | 1 or body == (old ledger.bodies)[i]
  }

  // If two pushes on a middle ball took turns, the first would set it moving, and change the work
  // of the second.
  twin = ledger.accounts.size - 1 - contact
  if twin == contact + 1 { return ledger.pinch(contact, wanted, springiness) }

  units = ledger.affordable(contact, wanted)
  ledger.push(contact, units, springiness)
  if twin != contact { ledger.push(twin, units, springiness) }
}
