// All that's special about a cradle which is its own mirror image. A ball's or a contact's twin is
// as far from the other end of the row, so one in the middle is its own twin.
//
// The ordinary rules favor a side very slightly, in two ways. In an impact the contacts push one at
// a time, and where two balls lean across a gap the right one gives way first. A rattle or a later
// impact would magnify the least difference, and the row would go lopsided. So whenever the cradle
// finds that it `is_mirrored`, it uses the `resolve` and `give_way` here, which treat twins alike.
import ./ball { Ball, gap_nanometers }
import ./chain { Chain }
import ./impact { Film, Impact, is_film_of }
import ./leaning { are_apart, are_only_pushed }
import ./ledger { Amount, Body, Ledger, Percent, are_bodies_of, is_later }

// This is the check that runs, and `is_mirrored_spec` says what it means, for claims.
pub fn is_mirrored(balls: [Ball], offsets: [Int], bodies: [Body]) -> Bool {
  proved require offsets.size == balls.size and are_bodies_of(balls, bodies)
  claim result == is_mirrored_spec(balls, offsets, bodies)

  last = balls.size - 1
  balls.size.all_below(i => {
    offsets[i] == -offsets[last - i]
      and bodies[i].velocity == -bodies[last - i].velocity
      and balls[i].weight == balls[last - i].weight
      and balls[i].material == balls[last - i].material
      and (i == last or balls[i].gap == balls[last - 1 - i].gap)
  })
}

pub spec fn is_mirrored_spec(balls: [Ball], offsets: [Int], bodies: [Body]) -> Bool {
  reads_both_ways(balls) and are_opposite(offsets) and move_as_twins(bodies)
}

// The row reads the same from either end. The last ball's gap isn't between two balls.
spec fn reads_both_ways(balls: [Ball]) -> Bool {
  (every i, ball in balls {
    ball.material == balls[balls.size - 1 - i].material
      and ball.weight == balls[balls.size - 1 - i].weight
  }) and every i in 0..balls.size - 1 { balls[i].gap == balls[balls.size - 2 - i].gap }
}

spec fn are_opposite(offsets: [Int]) -> Bool {
  every i, offset in offsets { offset == -offsets[offsets.size - 1 - i] }
}

// Each ball's velocity is the opposite of its twin's, so a middle ball is still.
pub spec fn move_as_twins(bodies: [Body]) -> Bool {
  every i, body in bodies {
    body.weight == bodies[bodies.size - 1 - i].weight
      and body.velocity == -bodies[bodies.size - 1 - i].velocity
  }
}

// Twin balls move as twins, and twin contacts have the same account.
spec fn has_equal_twins(ledger: Ledger) -> Bool {
  move_as_twins(ledger.bodies) and every i, account in ledger.accounts {
    account == ledger.accounts[ledger.accounts.size - 1 - i]
  }
}

// As `impact.resolve`, for a cradle that the caller has found to be mirrored. This doesn't check.
pub fn resolve(balls: [Ball], bodies: [Body], clearances: [F64]) -> Impact {
  require bodies.size == balls.size and clearances.size == balls.size - 1
  proved require are_bodies_of(balls, bodies) and move_as_twins(bodies)
  claim result.balls == balls and result.before == bodies and move_as_twins(result.after)

  var chain = Chain(balls, clearances), ledger = Ledger(bodies)
  var film = Film(chain, ledger)
  while not film.is_over {
    chain.advance(ledger.bodies)
    push_in_pairs(edit chain, edit ledger)
    film.follow(chain, ledger)
  }

  film.finish(balls, ledger)
}

// Only the contacts of the left half take turns, and each acts for its twin too.
fn push_in_pairs(edit chain: Chain, edit ledger: Ledger) {
  proved require has_equal_twins(ledger)
  claim has_equal_twins(ledger) and is_later(ledger, old ledger)

  turns = (chain.contacts.size + 1) / 2
  for turn in 0..turns {
    at = chain.in_turn(turn, turns)
    if chain.contacts[at].is_squeezed() {
      units = chain.collect_units(ledger.bodies, at)
      push_twins(edit ledger, at, units, chain.contacts[at].percent_stored())
    } else if ledger.accounts[at].stored > 0 {
      ledger.release(at)
      ledger.release(ledger.accounts.size - 1 - at)
    }
  }
}

// Pushes at a contact and at its twin at the same time.
fn push_twins(edit ledger: Ledger, contact: Int, wanted: Amount, springiness: Percent) {
  require 0 <= 2 * contact < ledger.accounts.size
  proved require has_equal_twins(ledger)
  claim has_equal_twins(ledger)
  claim is_later(ledger, old ledger)

  // No other ball is touched.
  claim every i, body in ledger.bodies {
    min(i, ledger.accounts.size - i) - contact is 0 | 1 or body == (old ledger.bodies)[i]
  }

  // If two pushes on a middle ball took turns, the first would set it moving, and change the work
  // of the second.
  twin = ledger.accounts.size - 1 - contact
  if twin == contact + 1 { return ledger.pinch(contact, wanted, springiness) }

  units = ledger.affordable(contact, wanted)
  ledger.push(contact, units, springiness)
  if twin != contact { ledger.push(twin, units, springiness) }
}

// As `leaning.give_way`, for a mirrored cradle. The left half gives way by itself, and on its own
// side of the middle, and is then reflected.
pub fn give_way(balls: [Ball], wanted: [Int]) -> List<Int> {
  require wanted.size == balls.size and wanted.size >= 2
  proved require reads_both_ways(balls) and are_opposite(wanted)
  claim result.size == wanted.size and are_apart(balls, result) and are_opposite(result)
  claim are_only_pushed(balls, wanted, result)

  (size, inner) = (wanted.size, (wanted.size - 1) / 2)
  var half: List<Int> = wanted[..inner + 1]
  half[inner] = min(half[inner], gap_nanometers(balls[inner].gap) / 2)
  left = leaning.give_way(balls[..inner + 1], half)
  List.filled_by(size, i => if i <= inner { left[i] } else { -left[size - 1 - i] })
}
