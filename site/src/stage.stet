// The picture of the cradle, whose balls can be dragged aside.
import browser
import ./desk
import ./layout { Layout, dragged_degrees, string_length }
import ./paints { Paints }
import ./shapes { Flank, flank_at }
import ./slow_motion { Batons }
import ./sphere { Sphere }
import ./workshop

// These are the shapes that stage.css gives the picture, on a phone and elsewhere.
const narrow_aspect = 1.6
const wide_aspect = 2.8

// This is how long stage.css takes to pull the camera back, which it does before the balls fly.
const pull_back_seconds = 0.3

// A press becomes a drag once it has moved this many pixels, so that a click doesn't stop a swing.
const least_drag = 4.0

// How the picture is framed. The camera has enlarged it by `zoom`, and has put the middle of the
// hanging row at `x` and `y`.
data Shot { flight: F64, zoom: F64, x: F64, y: F64 }

// The picture keeps the shot in which a ball was grabbed, or the ball would slip from under the
// finger.
data Grip {
  ball: Int,
  pointer: Int,
  client_x: F64,
  radians: F64,
  shot: Shot,
  has_moved: Bool = false,
}

var grip: Grip? = none
live flight = @grip?.shot.flight else desk.flight_radians
live plan = Layout(desk.balls, flight: @flight)
live centers = @plan.centers(desk.shown_cradle)

live is_close = desk.slowed is some(slowed)
  and slowed.index == desk.chosen
  and (desk.is_paused or slowed.seconds_left > pull_back_seconds)

fn grab(at: Int, event: PointerEvent) {
  if event.button != 0 or @grip?.has_moved == true { return }
  radians = desk.shown_cradle.radians(at)
  @grip = Grip {
    ball: at,
    pointer: event.id,
    client_x: event.client_x,
    radians,
    shot: current_shot(),
  }
}

// The camera may be in the middle of a glide, so only the browser knows where it is.
fn current_shot() -> Shot {
  camera = document.query_selector(".camera") else panic("the stage has a camera")
  placed = DOMMatrix(window.get_computed_style(camera).get_property_value("transform"))
  Shot { flight: @flight, zoom: placed.a, x: placed.e, y: placed.f + placed.a * string_length }
}

fn follow(event: PointerEvent) {
  held = @grip else return
  pixels = event.client_x - held.client_x
  if event.id != held.pointer or (not held.has_moved and pixels.abs() < least_drag) { return }
  @grip = Grip { ..held, has_moved: true }
  millimeters = pixels * @plan.millimeters_per_pixel(event.width, event.height) / held.shot.zoom
  desk.hold(held.ball, dragged_degrees(held.radians, millimeters))
}

fn finish(event: PointerEvent, is_canceled: Bool) {
  held = @grip else return
  if event.id != held.pointer { return }
  @grip = none
  match (held.has_moved, is_canceled) {
    (true, false) => desk.let_go()
    (true, true) => desk.stop()
    (false, false) => workshop.select(held.ball)
    (false, true) => return
  }
}

// A key or another finger may stop the cradle, or change its row, in the middle of a drag.
task lose_grip {
  run while @grip is some(held)
    and (held.ball >= desk.balls.size or (held.has_moved and desk.phase is not :held(_)))

  @grip = none
}

pub view Stage() {
  <svg
    class="stage"
    viewBox="{-@plan.width() / 2.0} {layout.top} {@plan.width()} {@plan.height()}"
    role="img"
    aria-label="A cradle of {desk.balls.size} balls"
    on.pointermove={follow(event)}
    on.pointerup={finish(event, false)}
    on.pointercancel={finish(event, true)}
  >
    <Paints/>
    <g
      class="camera"
      class.slowed={desk.slowed is not none}
      class.close={@is_close}
      class.held={@grip is not none}
      style.--held-zoom={@grip?.shot.zoom else 1.0}
      style.--held-x="{@grip?.shot.x else 0.0}px"
      style.--held-y="{@grip?.shot.y else string_length}px"
      style.--look-x="{@plan.middle(@centers).0}px"
      style.--look-y="{@plan.middle(@centers).1}px"
      style.--narrow-zoom={@plan.zoom(narrow_aspect)}
      style.--wide-zoom={@plan.zoom(wide_aspect)}
    >
      <g class="stand"><Stand/></g>
      for i, hung in desk.balls key i {
        (x, y) = @centers[i]
        <line class="string" x1={@plan.pivots[i]} y1="0" x2={x} y2={y}/>
        <g
          class="ball"
          id="ball-{i + 1}"
          transform="translate({x.to_fixed(2)} {y.to_fixed(2)}) rotate({-desk.shown_cradle.radians(i).to_degrees()})"
          on.pointerdown={grab(i, event)}
          on.pointermove={}
        >
          <Handle radius={@plan.radii[i]}/>
          <Sphere
            material={hung.material}
            radius={@plan.radii[i]}
            left={flank(i - 1)}
            right={flank(i)}
          />
        </g>
      }
      if desk.slowed is some(slowed) {
        <Batons now={slowed.now} plan={@plan} centers={@centers}/>
      }
    </g>
  </svg>
}

view Stand() {
  live post = @plan.row_width / 2.0 + 22.0
  live frame =
    "M {-@post} {@plan.floor()} V 14 q 0 -14 14 -14 H {@post - 14.0} q 14 0 14 14 V {@plan.floor()}"

  <rect class="desk" x="-2000" y={@plan.floor() + 11.0} width="4000" height="400"/>
  <path class="frame" d={@frame}/>
  <path class="frame-shine" d={@frame}/>
  <rect
    class="base"
    x={-@post - 16.0}
    y={@plan.floor()}
    width={2.0 * @post + 32.0}
    height="15"
    rx="3"
  />
  for i, pivot in @plan.pivots key i {
    <circle class="pivot" cx={pivot} r="1.5"/>
    if i == workshop.selected {
      <circle class="selection" cx={pivot} cy={@plan.floor() + 7.7} r="5.6"/>
    }
    <text class="ball-number" x={pivot} y={@plan.floor() + 10.5}>"{i + 1}"</text>
  }
}

// This makes a small ball easier to catch with a finger.
view Handle(radius: F64) {
  <rect
    class="handle"
    x={-radius}
    y={-radius - 20.0}
    width={2.0 * radius}
    height={2.0 * radius + 36.0}
  />
}

fn flank(contact: Int) -> Flank {
  slowed = desk.slowed else return Flank {}
  flank_at(contact, slowed.record.pulse.instants[0], slowed.now)
}
