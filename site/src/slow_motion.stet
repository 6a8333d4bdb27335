// What's added to the picture of the cradle while time is slowed.
import ./desk
import ./instant { Instant }
import ./layout { Layout }
import ./shapes { Baton, batons }
import ./totals { percent }
import ./words

// The batons run above the balls, and shrink as their energy does.
pub view Batons(now: Instant, plan: Layout, centers: [(F64, F64)]) {
  (onward, back) = batons(now, centers.map(center => center.0), plan.radii)

  // A long row is drawn small, so its batons are enlarged to stay readable.
  scale = max(plan.row_width / 200.0, 1.0)
  y = plan.middle(centers).1 - plan.largest_radius() - 10.0 * scale

  <BatonShape
    baton={back}
    y={y - 10.0 * scale}
    scale={scale}
    sign={-now.heading.sign}
    class="back"
  />
  <BatonShape baton={onward} y={y} scale={scale} sign={now.heading.sign} class="onward"/>
}

view BatonShape(baton: Baton, y: F64, scale: F64, sign: F64, ...g) {
  if percent(baton.share) < 2 { return }
  half = 8.0 + 12.0 * baton.share
  <g class="baton" transform="translate({baton.x.to_fixed(2)} {y}) scale({scale})" ...>
    <rect x={-half} y="-4" width={2.0 * half} height="8" rx="4"/>
    <path d="M {sign * (half + 1.5)} -3 l {sign * 3.0} 3 l {-sign * 3.0} 3"/>
    <text y="1.9">"{percent(baton.share)}%"</text>
  </g>
}

pub view Stopwatch() {
  <p class="stopwatch">
    if desk.slowed is some(slowed) {
      <span>"Into impact {slowed.index + 1}"</span>
      <strong>{words.duration(slowed.now.seconds)}</strong>
      <span>
        if desk.is_paused { "Time is stopped" } else { "{words.roughly(slowed.factor)}× slower" }
      </span>
    } else if desk.is_paused {
      <span>"Time is stopped"</span>
    } else {
      <span>"Drag a ball aside and let go"</span>
    }
  </p>
}
