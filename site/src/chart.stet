// The chart under the row, which shows one impact from its start, at the top, to its end.
import icons { Icon }
import ./desk
import ./sampling { instant_at }
import ./totals { Totals }
import ./verdicts { Verdicts }
import ./pulse { Pulse }
import ./ribbons { lane_width, ribbons_of }
import ./sphere { Bead }
import ./words

pub view Chart() {
  <section class="panel chart" aria-label="The chart">
    if desk.charted is some(record) {
      <Heading pulse={record.pulse}/>
      <div class="sheet" class.stale={desk.is_chart_stale} style.--lanes={record.pulse.balls.size}>
        <Lanes pulse={record.pulse}/>
        <Plot pulse={record.pulse}/>
        <Verdicts pulse={record.pulse} progress={desk.chart_progress else 1.0}/>
      </div>
      <Legend pulse={record.pulse}/>
    } else if desk.current_lift.count == desk.balls.size {
      <p class="blank">"With every ball lifted, none hits another. Lift fewer to send a pulse."</p>
    } else {
      <p class="blank">"Swing a ball, and the path of its pulse will be charted here."</p>
    }
  </section>
}

// A whole impact, which can't be scrubbed. Its lanes are as wide as those of a row of `room` balls,
// so two of these have the same scale.
pub view StillSheet(name: Literal, pulse: Pulse, room: Int, marked: List<Int>) {
  <div class="sheet still" style.--lanes={pulse.balls.size} style.--room={room}>
    <Lanes pulse={pulse}/>
    <div class="plot"><Drawing pulse={pulse}/><Times pulse={pulse}/></div>
    <Verdicts name="{name}-verdict" pulse={pulse} marked={marked}/>
  </div>
}

view Heading(pulse: Pulse) {
  <header>
    <h2>
      <small>"Impact {desk.chosen + 1}"</small> <HeadlineText pulse={pulse}/>
    </h2>
    if desk.is_chart_stale {
      <button class="small" on.click={desk.start()}>"The row has changed. Swing it"</button>
    } else {
      <input
        type="range"
        aria-label="Moment in the impact"
        min="0"
        max="100"
        value={((desk.chart_progress else 1.0) * 100.0).round().to_int_clamped(0, 100)}
        on.input={desk.freeze(F64(value) / 100.0)}
      />
      <button class="small" on.click={desk.replay(desk.chosen)}>
        <Icon name={icons.rotate_ccw}/>"Replay"
      </button>
    }
  </header>
}

// A browser would break a line at the dash in a contact's name, so each word is kept whole.
pub view HeadlineText(pulse: Pulse) {
  <span class="headline">
    for i, word in words.headline(pulse).split(' ').list() key i {
      if i > 0 { " " }
      <span class="word">{word}</span>
    }
  </span>
}

view Lanes(pulse: Pulse) {
  <ol class="lanes">
    for i, ball in pulse.balls key i {
      <li><Bead ball={ball}/><span><b>"{i + 1}"</b>" {ball.grams()} g"</span></li>
    }
  </ol>
}

view Plot(pulse: Pulse) {
  var is_scrubbing = false

  <div class="plot">
    <Drawing
      pulse={pulse}
      on.pointerdown={@is_scrubbing = event.button == 0}
      on.pointermove={if @is_scrubbing and not event.touch { desk.freeze(event.y / event.height) }}
      on.pointerup={
        if @is_scrubbing { desk.freeze(event.y / event.height) }
        @is_scrubbing = false
      }
      on.pointercancel={@is_scrubbing = false}
    />
    <Playhead/>
    <Times pulse={pulse}/>
  </div>
}

view Drawing(pulse: Pulse, ...svg) {
  <svg
    viewBox="0 0 {lane_width * F64(pulse.balls.size)} {ribbons.height}"
    preserveAspectRatio="none"
    role="img"
    aria-label="Where the energy was as the impact went on"
    ...
  >
    <Ribbons pulse={pulse}/>
  </svg>
}

view Times(pulse: Pulse) {
  for quarter in 0..=4 {
    <span class="time" style.top="{quarter * 25}%">
      {words.duration(instant_at(pulse, F64(quarter) / 4.0).seconds)}
    </span>
  }
}

view Ribbons(pulse: Pulse) {
  for lane in 0..pulse.balls.size {
    <path class="lane" d="M {(F64(lane) + 0.5) * lane_width} 0 V {ribbons.height}"/>
  }
  for i, ribbon in ribbons_of(pulse) key i {
    <polygon
      class="ribbon tone-{ribbon.kind.name}"
      data-center={ribbon.center}
      points={ribbon.points()}
    />
  }
}

view Playhead() {
  if desk.chart_progress is some(progress) {
    <div class="future" style.top="{progress * 100.0}%"></div>
  }
}

view Legend(pulse: Pulse) {
  <TotalsList totals={Totals(pulse)} explains_white={true}/>
  <p class="note">
    "A ribbon is as wide as the energy it carries. Time runs down, and is stretched where much happens. Click the chart to stop time there."
  </p>
}

pub view TotalsList(totals: Totals, shows_idle: Bool = false, explains_white: Bool = false) {
  <ul class="legend" aria-label="Where the energy ended up">
    <li class="tone-onward">"{totals.onward}% went on"</li>
    <li class="tone-back">"{totals.back}% came back"</li>
    <li class="tone-heat">"{totals.heat}% became heat"</li>
    if totals.idle > 0 or shows_idle { <li class="tone-idle">"{totals.idle}% took no part"</li> }
    if explains_white { <li class="tone-squeeze">"White is a squeeze"</li> }
  </ul>
}
