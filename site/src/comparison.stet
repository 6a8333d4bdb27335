// The baseline, set against the latest swing's first impact.
import ./chart { StillSheet, HeadlineText, TotalsList }
import ./contrast
import ./desk
import ./findings { Findings }
import ./results
import ./totals { Totals }
import ./trial { Trial }
import ./words

live is_impact_due = desk.phase == :swinging and desk.swung?.has_impact() == true

// The comparison is far down the page, so this leads there from the cradle.
pub view ComparisonLink() {
  if results.baseline is none { return }
  <button class="link" on.click={Window.scroll_into_view("comparison")}>
    "See the comparison"
  </button>
}

pub view Comparison() {
  baseline = results.baseline else return
  name = results.baseline_letter?.label else "Shared"

  <section class="panel" id="comparison" aria-label="The comparison">
    <header>
      <h2>"{name} against the latest swing"</h2>
      if results.baseline_letter is none {
        <button class="small" on.click={results.keep(baseline)}>"Keep the shared result"</button>
      }
      <button class="small ghost" on.click={results.choose_none()}>"Stop comparing"</button>
    </header>
    <div class="pair">
      <Half name="baseline" title="Baseline: {name}" shown={baseline} other={desk.latest}/>
      if desk.latest is some(latest) {
        <Half name="latest" title="Latest swing" shown={latest} other={baseline}/>
      } else {
        <p class="missing">{why_missing()}</p>
      }
    </div>
    if desk.latest is some(latest) {
      <Findings baseline={baseline} latest={latest}/>
    } else if @is_impact_due {
      <div class="reserved"></div>
    }
  </section>
}

fn why_missing() -> Str {
  if desk.swung is none { return "There’s no swing to compare yet. Press Swing." }
  if @is_impact_due { return "This swing has no impact yet." }
  "This swing has no impact, so there’s nothing to compare."
}

view Half(name: Literal, title: Str, shown: Trial, other: Trial?) {
  live beside = other?.pulse else shown.pulse

  <div class="half" id={name}>
    <header>
      <h3>{title}</h3>
      <p class="note">{words.setting(shown.setup)}</p>
    </header>
    <p><HeadlineText pulse={shown.pulse.value}/></p>
    <StillSheet
      name={name}
      pulse={shown.pulse.value}
      room={max(shown.pulse.balls.size, @beside.balls.size)}
      marked={contrast.marked_contacts(shown.pulse.value, @beside.value)}
    />
    <TotalsList totals={Totals(shown.pulse.value)} shows_idle={Totals(@beside.value).idle > 0}/>
  </div>
}
