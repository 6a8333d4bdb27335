// The list of kept results.
import icons { Icon }
import ./album { Letter }
import ./chart { HeadlineText, TotalsList }
import ./controls { swing_in_view }
import ./results
import ./setup { Setup }
import ./sphere { Bead }
import ./totals { Totals }
import ./words
import ./workshop

pub view KeptList() {
  <section class="panel kept" aria-label="Kept results" tabindex="-1">
    <header>
      <h2>"Kept results"</h2>
      <span class="note">"{results.kept.size} of {Letter.all.size}"</span>
    </header>
    if results.kept.is_empty() {
      <p class="note">"Press Keep after a swing, and the next one will be compared with it."</p>
    } else {
      <ul class="cards">
        for each in results.kept {
          <Card key={each.setup} letter={each.letter} swung={each.setup}/>
        }
      </ul>
    }
  </section>
}

view Card(letter: Letter, swung: Setup) {
  var found = results.trial_of(swung)
  live is_baseline = results.baseline_letter == letter

  fn rehang() {
    workshop.load(swung)
    swing_in_view()
  }

  <li class="result" class.baseline={@is_baseline} id="result-{letter.name}">
    <header>
      <h3>{letter.label}</h3>
      <button
        class="small"
        aria-label="Baseline {letter.label}"
        aria-pressed={@is_baseline}
        on.click={if @is_baseline { results.choose_none() } else { results.choose(@found) }}
      >
        if @is_baseline { <Icon name={icons.check}/> }
        "Baseline"
      </button>
      <button class="small" aria-label="Rehang {letter.label}" on.click={rehang()}>"Rehang"</button>
      <button
        class="small ghost"
        aria-label="Remove {letter.label}"
        on.click={results.remove(letter)}
      >
        "Remove"
      </button>
    </header>
    <ol class="balls">
      for i, ball in swung.balls key i {
        <li><Bead ball={ball}/><span>"{ball.material.name} "<br/>"{ball.grams()} g"</span></li>
      }
    </ol>
    <p class="note">{words.setting(swung)}</p>
    <p><HeadlineText pulse={@found.pulse.value}/></p>
    <TotalsList totals={Totals(@found.pulse.value)}/>
  </li>
}
