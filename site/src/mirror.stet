// What it means to be one's own mirror image. A ball's twin is as far from the other end of the
// row, so a middle ball is its own twin.
import ./ball { Ball }
import ./ledger { Body, Ledger, are_bodies_of }

pub fn is_mirrored(balls: [Ball], offsets: [Int], bodies: [Body]) -> Bool {
  proved require offsets.size == balls.size and are_bodies_of(balls, bodies)
  claim result == is_own_mirror(balls, offsets, bodies)

  last = balls.size - 1
  balls.size.all_below(i => {
    offsets[i] == -offsets[last - i]
      and bodies[i].velocity == -bodies[last - i].velocity
      and balls[i].weight == balls[last - i].weight
      and balls[i].material == balls[last - i].material
      and (i == last or balls[i].gap == balls[last - 1 - i].gap)
  })
}

pub spec fn is_own_mirror(balls: [Ball], offsets: [Int], bodies: [Body]) -> Bool {
  is_mirrored_row(balls) and are_opposite(offsets) and move_as_twins(bodies)
}

// The row reads the same from either end. The last ball's gap isn't between two balls.
pub spec fn is_mirrored_row(balls: [Ball]) -> Bool {
  (every i, ball in balls {
    ball.material == balls[balls.size - 1 - i].material
      and ball.weight == balls[balls.size - 1 - i].weight
  }) and every i in 0..balls.size - 1 { balls[i].gap == balls[balls.size - 2 - i].gap }
}

pub spec fn are_opposite(offsets: [Int]) -> Bool {
  every i, offset in offsets { offset == -offsets[offsets.size - 1 - i] }
}

// Each ball's velocity is the opposite of its twin's, so a middle ball is still.
pub spec fn move_as_twins(bodies: [Body]) -> Bool {
  every i, body in bodies {
    body.weight == bodies[bodies.size - 1 - i].weight
      and body.velocity == -bodies[bodies.size - 1 - i].velocity
  }
}

pub spec fn is_mirrored_ledger(books: Ledger) -> Bool {
  move_as_twins(books.bodies) and every i, account in books.accounts {
    account == books.accounts[books.accounts.size - 1 - i]
  }
}
