// The controls that start, pause and slow a swing.
import icons { Icon }
import ./comparison { ComparisonLink }
import ./desk { Pace }
import ./lift { Ends, Lift, min_degrees }
import ./results

// On a narrow screen, the cradle may be far above the control that swings it.
pub fn swing_in_view() {
  desk.start()
  Window.scroll_into_view("theater")
}

pub view Transport() {
  <div class="transport">
    <button class="primary" on.click={desk.start()}><Icon name={icons.play}/>"Swing"</button>
    <button class="pause" disabled={not desk.is_under_way} on.click={desk.toggle_pause()}>
      if desk.is_paused { "Resume" } else { "Pause" }
    </button>
    <button disabled={not desk.is_under_way} on.click={desk.stop()}>"Stop"</button>
    <button disabled={desk.latest is none} on.click={results.keep_latest()}>"Keep"</button>
    <ComparisonLink/>
    <div class="pace">
      <span id="pace-label">"Slow motion"</span>
      <div class="segmented" role="group" aria-labelledby="pace-label">
        for pace in Pace.all {
          <button aria-pressed={desk.pace == pace} on.click={desk.set_pace(pace)}>
            {pace.label}
          </button>
        }
      </div>
    </div>
  </div>
}

pub view LiftSettings() {
  live current = desk.current_lift
  live highest = @current.highest_degrees(desk.balls)

  <section class="panel">
    <header>
      <h2>"The swing"</h2>
      <div class="segmented" role="group" aria-label="The ends to lift">
        for ends in Ends.all {
          <button
            aria-pressed={@current.ends == ends}
            on.click={desk.set_lift(Lift { ..@current, ends })}
          >
            {ends.choice}
          </button>
        }
      </div>
    </header>
    <Slider
      label="Balls lifted"
      reading="{@current.count}"
      low={1}
      high={@current.ends.highest_count(desk.balls)}
      level={@current.count}
      on.slide={desk.set_lift(Lift { ..@current, count: value })}
    />
    <Slider
      label="Angle"
      reading="{@current.degrees}°"
      low={min_degrees}
      high={@highest}
      level={@current.degrees}
      on.slide={desk.set_lift(Lift { ..@current, degrees: value })}
    />
    if @current.ends == :both {
      <p class="note">
        "Each hand can lift up to half of the row. A swing from both ends meets no challenge."
      </p>
    }
    if @highest < lift.max_degrees {
      <p class="note">
        "Up to {@highest}° here, so that the lightest ball can’t fly over the bar."
      </p>
    }
    <button class="primary nearby" on.click={swing_in_view()}>"Swing this row"</button>
  </section>
}

pub view Slider(label: Str, reading: Str, low: Int, high: Int, level: Int, on.slide: Int) {
  <div class="slider">
    <span aria-hidden="true">{label}</span>
    <input
      type="range"
      aria-label={label}
      aria-valuetext={reading}
      min={low}
      max={high}
      value={level}
      on.input={on.slide(value)}
    />
    <span class="reading" aria-hidden="true">{reading}</span>
  </div>
}
