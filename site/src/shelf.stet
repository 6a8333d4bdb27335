// The panel of ready-made rows.
import ./controls { swing_in_view }
import ./desk
import ./experiments { Experiment }
import ./sphere { Bead }
import ./workshop

pub view Shelf() {
  live current = experiments.all.first_where(experiment => experiment.setup == desk.current_setup)

  <section class="panel">
    <h2>"Rows to try"</h2>
    <div class="tiles">
      for experiment in experiments.all {
        <button
          class="plain choice"
          aria-pressed={experiment.title == @current?.title}
          on.click={run(experiment)}
        >
          {experiment.title}
          <span class="beads">
            for i, ball in experiment.setup.balls key i { <Bead ball={ball}/> }
          </span>
        </button>
      }
    </div>
    <p class="lesson">
      {@current?.lesson else "This setup is your own. Guess what it will do, and then swing it."}
    </p>
  </section>
}

fn run(experiment: Experiment) {
  workshop.load(experiment.setup)
  swing_in_view()
}
