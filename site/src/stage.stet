// The picture of the cradle, whose balls can be dragged aside.
import ./ball { Material }
import ./desk
import ./layout { Layout, dragged_degrees, string_length }
import ./paints { Paints }

// A press becomes a drag once it has moved this many pixels, so that a click doesn't stop a swing.
const least_drag = 4.0

data Grip { ball: Int, pointer: Int, client_x: F64, radians: F64, has_moved: Bool = false }

pub view Stage() {
  var grip: Grip? = none
  live plan = Layout(desk.balls)

  fn grab(at: Int, event: PointerEvent) {
    if event.button != 0 or @grip?.has_moved == true { return }
    radians = desk.shown_cradle.radians(at)
    @grip = Grip { ball: at, pointer: event.id, client_x: event.client_x, radians }
  }

  fn follow(event: PointerEvent) {
    held = @grip else return
    pixels = event.client_x - held.client_x
    if event.id != held.pointer or (not held.has_moved and pixels.abs() < least_drag) { return }
    @grip = Grip { ..held, has_moved: true }
    millimeters = pixels * @plan.millimeters_per_pixel(event.width, event.height)
    desk.hold(held.ball, dragged_degrees(held.radians, millimeters))
  }

  fn finish(event: PointerEvent, is_canceled: Bool) {
    held = @grip else return
    if event.id != held.pointer { return }
    @grip = none
    if not held.has_moved { return }
    if is_canceled { desk.stop() } else { desk.let_go() }
  }

  // A key or another finger may stop the cradle, or change its row, in the middle of a drag.
  task lose_grip {
    run while @grip is some(held)
      and (held.ball >= desk.balls.size or (held.has_moved and desk.phase is not :held(_)))

    @grip = none
  }

  <svg
    class="stage"
    viewBox="{-@plan.width() / 2.0} {layout.top} {@plan.width()} {@plan.height()}"
    role="img"
    aria-label="A cradle of {desk.balls.size} balls"
    on.pointermove={follow(event)}
    on.pointerup={finish(event, false)}
    on.pointercancel={finish(event, true)}
  >
    <Paints/>
    <Stand plan={@plan}/>
    for i, hung in desk.balls key i {
      radians = desk.shown_cradle.radians(i)
      (x, y) = (@plan.pivots[i] + string_length * radians.sin(), string_length * radians.cos())
      <line class="string" x1={@plan.pivots[i]} y1="0" x2={x} y2={y}/>
      <g
        class="ball {hung.material.name}"
        id="ball-{i + 1}"
        transform="translate({x.to_fixed(2)} {y.to_fixed(2)}) rotate({-radians.to_degrees()})"
        on.pointerdown={grab(i, event)}
        on.pointermove={}
      >
        <Sphere material={hung.material} radius={@plan.radii[i]}/>
      </g>
    }
  </svg>
}

view Stand(plan: Layout) {
  live post = plan.row_width / 2.0 + 22.0
  live frame =
    "M {-@post} {plan.floor()} V 14 q 0 -14 14 -14 H {@post - 14.0} q 14 0 14 14 V {plan.floor()}"

  <rect class="desk" x="-2000" y={plan.floor() + 11.0} width="4000" height="400"/>
  <path class="frame" d={@frame}/>
  <path class="frame-shine" d={@frame}/>
  <rect
    class="base"
    x={-@post - 16.0}
    y={plan.floor()}
    width={2.0 * @post + 32.0}
    height="15"
    rx="3"
  />
  for i, pivot in plan.pivots key i {
    <circle class="pivot" cx={pivot} r="1.5"/>
    <text class="ball-number" x={pivot} y={plan.floor() + 10.5}>"{i + 1}"</text>
  }
}

view Sphere(material: Material, radius: F64) {
  // This makes a small ball easier to catch with a finger.
  <rect
    class="handle"
    x={-radius}
    y={-radius - 20.0}
    width={2.0 * radius}
    height={2.0 * radius + 36.0}
  />
  <rect class="eyelet" x="-1.4" y={-radius - 2.5} width="2.8" height="4" rx="1"/>
  <circle class="body" r={radius}/>
  <path class="texture" transform="scale({radius})" d={texture(material)}/>
}

// These are drawn on a ball whose radius is 1.
table texture(material: Material) -> Str {
  :steel  => "M -.62 -.42 A .75 .75 0 0 1 -.3 -.69"
  :wood   => "M -.75 -.6 Q 0 -.35 .7 -.66 M -.93 -.25 Q 0 .1 .92 -.3 M -.96 .1 Q -.1 .52 .97 .05 M -.84 .48 Q 0 .82 .86 .44"
  :rubber => "M -.6 -.76 Q -.05 0 -.6 .76 M .6 -.76 Q .05 0 .6 .76"
  :clay   => "M -.5 -.1 q .15 .2 .35 .08 M .2 -.55 q .22 .02 .3 .22 M .1 .5 q .25 .05 .4 -.18 M -.45 .5 h .01 M .6 .05 h .01"
}
