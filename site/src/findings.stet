// The foot of the comparison: what differs, and what that changed.
import fields
import extra/data_table
import ./before_after
import ./contrast
import ./pulse { Pulse }
import ./trial { Trial }
import ./words

pub view Findings(baseline: Trial, latest: Trial) {
  <div class="findings">
    <div><Differences baseline={baseline} latest={latest}/></div>
    <div id="changes">
      <h3>"Where the energy ended up"</h3>
      <Changes baseline={baseline.pulse.value} latest={latest.pulse.value}/>
    </div>
    <div id="velocities">
      <h3>"Leaving velocities, cm/s"</h3>
      if contrast.are_matched(baseline.pulse.value, latest.pulse.value) {
        <Velocities baseline={baseline.pulse.value} latest={latest.pulse.value}/>
        <p class="note">"A minus means leftward."</p>
      } else {
        <p class="note">"The rows differ in length, so their balls and contacts aren’t matched."</p>
      }
    </div>
  </div>
}

view Differences(baseline: Trial, latest: Trial) {
  live found = contrast.differences(baseline.setup, latest.setup)
  live marked = contrast.marked_contacts(baseline.pulse.value, latest.pulse.value)

  <h3>"What differs"</h3>
  <ul id="differences">
    for i, difference in @found key i { <li>{words.difference(difference)}</li> }
    if @found.is_empty() { <li>"Nothing differs."</li> }
  </ul>
  if not @marked.is_empty() {
    <h3>"Verdicts that differ, marked ≠"</h3>
    <ul id="marked-verdicts">
      for contact in @marked {
        (from, to) =
          (baseline.pulse.passages[contact].verdict(), latest.pulse.passages[contact].verdict())
        <li>"At {words.contact_name(contact)}: {from.label} → {to.label}"</li>
      }
    </ul>
  }
}

data Line { name: Text, baseline: Text, latest: Text, change: Text = "" }
Line is fields.Fields

view Changes(baseline: Pulse, latest: Pulse) {
  live lines = contrast.changes(baseline, latest).map(change => Line {
    name: change.total.label,
    baseline: "{change.from}%",
    latest: "{change.to}%",
    change: words.signed(change.points),
  })

  live columns = paired_columns("Total") + [figure_column("change", "Points")]
  live figures = data_table.table(@lines, line => line.name, @columns)

  <div class="paired">
    <data_table.Table table={@figures} label="Changes in the totals" cards={false}/>
  </div>
}

view Velocities(baseline: Pulse, latest: Pulse) {
  live lines = List.filled_by(baseline.after.size, i => Line {
    name: "{i + 1}",
    baseline: before_after.velocity(baseline.after[i]),
    latest: before_after.velocity(latest.after[i]),
  })

  live figures = data_table.table(@lines, line => line.name, paired_columns("Ball"))

  <div class="paired">
    <data_table.Table table={@figures} label="Leaving velocities" cards={false}/>
  </div>
}

fn paired_columns(name: Str) -> List<data_table.Column> {
  [
    data_table.column("name", name, sortable: false),
    figure_column("baseline", "Baseline"),
    figure_column("latest", "Latest"),
  ]
}

fn figure_column(field: Str, label: Str) -> data_table.Column {
  data_table.column(field, label, sortable: false, numeric: true)
}
