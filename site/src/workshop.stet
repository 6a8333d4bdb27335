// Changes to the row: which ball is being edited, and what Undo would bring back.
import extra/undo { History }
import ./ball { Ball, Gap, Material, Weight }
import ./cradle { Row }
import ./desk
import ./lift { Lift }
import ./setup { Setup, moved, with_copy, without }

type Slide = weight(ball: Int) | gap(ball: Int)

// What was there before a change. It has a lift only if a whole setup was loaded.
data Earlier { balls: Row, lift: Lift? = none }

var history = History<Earlier>.new()
var wanted_ball = 0

// The slider that made the latest change, if one did. A run of its changes is one step to undo.
var latest_slide: Slide? = none

// A row that has been swung is worth coming back to, so a swing ends the run.
task end_slide {
  run while desk.phase != :still

  @latest_slide = none
}

pub live selected = min(@wanted_ball, desk.balls.size - 1)
pub live selected_ball = desk.balls[@selected]
pub live can_undo = @history.can_undo()

pub fn select(at: Int) { @wanted_ball = at }

pub fn load(next: Setup) {
  if next != desk.current_setup {
    @history.record(Earlier { balls: desk.balls, lift: desk.current_lift })
  }

  @latest_slide = none
  desk.set_up(next)
}

fn change_row(balls: Row, slide: Slide? = none) {
  if balls == desk.balls { return }
  if slide is none or slide != @latest_slide { @history.record(Earlier { balls: desk.balls }) }
  @latest_slide = slide
  desk.hang(balls)
}

pub fn undo_change() {
  var earlier = Earlier { balls: desk.balls }
  if not @history.undo(edit earlier) { return }
  desk.hang(earlier.balls)
  if earlier.lift is some(lift) { desk.set_lift(lift) }
  @latest_slide = none
}

pub fn set_material(material: Material) {
  change_row(replaced(Ball { ..@selected_ball, material }))
}

pub fn set_weight(weight: Weight) {
  change_row(replaced(Ball { ..@selected_ball, weight }), slide: :weight(@selected))
}

pub fn set_gap(gap: Gap) {
  change_row(replaced(Ball { ..@selected_ball, gap }), slide: :gap(@selected))
}

fn replaced(ball: Ball) -> Row {
  var balls: List<Ball> = desk.balls
  balls[@selected] = ball
  balls
}

pub fn add_ball() {
  at = @selected
  change_row(with_copy(desk.balls, at))
  select(at + 1)
}

pub fn remove_ball() { change_row(without(desk.balls, @selected)) }

pub fn move_ball(from: Int, to: Int) {
  change_row(moved(desk.balls, from, to))
  select(to)
}
