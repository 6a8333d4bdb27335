// The rest of a swing's record: a line for every impact, and the figures of the one that's charted.
import extra/data_table
import ./before_after
import ./desk
import ./verdicts { Mark }
import ./pulse { Pulse }
import ./words

pub view Journal() {
  record = desk.charted else return

  <section class="panel">
    <header>
      <h2>"{desk.records.size.with_noun("impact")} in this swing"</h2>
      <p class="note">"Choose one to chart it. Faint rattles are left out."</p>
    </header>
    <ol class="entries" style.--lanes={record.pulse.balls.size}>
      for index, each in desk.records key index { <Entry index={index} pulse={each.pulse}/> }
    </ol>
  </section>
  <Figures pulse={record.pulse}/>
}

view Entry(index: Int, pulse: Pulse) {
  <li>
    <button
      class="plain choice"
      aria-label="Impact {index + 1}: {words.headline(pulse)}"
      aria-pressed={index == desk.chosen}
      on.click={
        desk.replay(index)
        Window.scroll_into_view("theater")
      }
    >
      <span class="ordinal">"{index + 1}"</span>
      <span class="marks">
        for i, passage in pulse.passages key i {
          <Mark verdict={passage.verdict()} heading={passage.heading}/>
        }
      </span>
    </button>
  </li>
}

view Figures(pulse: Pulse) {
  live columns = [
    data_table.column("name", "Ball", sortable: false),
    data_table.column("velocity", "Velocity, cm/s", sortable: false, numeric: true),
    data_table.column("momentum", "Momentum, g·m/s", sortable: false, numeric: true),
    data_table.column("energy", "Energy, mJ", sortable: false, numeric: true),
  ]
  live lines = before_after.lines(pulse)
  live figures = data_table.table(@lines, line => line.name, @columns)

  <section class="panel figures">
    <header>
      <h2>"Before and after impact {desk.chosen + 1}"</h2>
      <p class="note">
        "A minus means leftward. The row keeps its momentum, and never gains energy."
      </p>
    </header>
    <data_table.Table table={@figures} label="Before and after" cards={false}/>
  </section>
}
