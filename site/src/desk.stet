// The cradle that's on the page, and the loop that moves it.
import ./cradle { Row }
import ./experiments
import ./lift { Lift }
import ./player { Player }
import ./setup { Setup }
import ./sound
import ./trial { Trial }

pub table Pace | label: Str | rate: F64? {
  slower       | "Slower"   | 0.4
  slow         | "Slow"     | 1.0
  off          | "Off"      | none
}

var playing = Player(experiments.all[0].setup.balls, experiments.all[0].setup.lift)
pub var pace = Pace.slow

pub live balls: Row = @playing.cradle.balls
pub live current_lift = @playing.lift()
pub live current_setup = @playing.setup()
pub live phase = @playing.phase
pub live is_under_way = @playing.is_under_way()
pub live is_paused = @playing.is_paused
pub live slow_motion = @playing.slow_motion
pub live records = @playing.records
pub live swung = @playing.swung
live first_record = @records.first()

// The latest swing's first impact, whatever has been charted or changed since.
pub live latest: Trial? = if (@swung, @first_record) is (some(made_by), some(record)) {
  Trial { setup: made_by, pulse: Frozen.of(record.pulse) }
} else {
  none
}

pub live chosen = @playing.chosen
pub live charted = @records.get(@chosen)
pub live is_chart_stale = @playing.has_stale_records()
pub live chart_progress = if @slow_motion?.index == @chosen { @slow_motion?.progress } else { none }
pub live flight_radians = @playing.flight_radians()
pub live slowed = @playing.slowed(@pace.rate)

// A replay shows the balls where they were at the time.
pub live shown_cradle = @slowed?.record.cradle else @playing.cradle

task play {
  run while @is_under_way and not @is_paused

  var last_frame = await Window.next_frame()
  loop {
    now = await Window.next_frame()

    // A hidden tab gets no frames, so a long gap counts as a short one.
    sound.play(@playing.advance(min(now - last_frame, 100.0) / 1000.0, @pace.rate))
    last_frame = now
  }
}

pub fn start() { @playing.start() }

pub fn stop() { @playing.stop() }

pub fn toggle_pause() { @playing.toggle_pause() }

pub fn hold(at: Int, degrees: F64) { @playing.hold(at, degrees) }

pub fn let_go() { @playing.let_go() }

pub fn replay(index: Int) { @playing.replay(index) }

pub fn freeze(progress: F64) { sound.play(@playing.freeze(@chosen, progress)) }

pub fn hang(row: Row) { @playing.hang(row) }

pub fn set_up(next: Setup) {
  hang(next.balls)
  set_lift(next.lift)
}

pub fn set_lift(wanted: Lift) { @playing.set_lift(wanted) }

pub fn set_pace(wanted: Pace) { @pace = wanted }
