// The panel of challenges. The browser remembers which have been met.
import icons { Icon }
import json { Json }
import storage
import widgets/toasts
import ./challenge { Challenge }
import ./desk

data Met { names: List<Text> = [] }
Met is Json

live met = storage.slot("challenges", Met {})

// This waits for the first impact's slow motion, so as not to give away how it ends.
task judge {
  run while not desk.records.is_empty() and desk.slow_motion?.index != 0

  latest = desk.latest else panic("a record comes from a swing")
  for challenge in Challenge.all {
    if @met.value.names.has(challenge.name) or not challenge.is_met_by(latest) { continue }

    @met.change(it => it.names.push(challenge.name))
    toasts.show("Challenge met: {challenge.title}", kind: :success)
  }
}

pub view Trophies() {
  live count = Challenge.all.count(challenge => @met.value.names.has(challenge.name))

  <section class="panel">
    <header>
      <h2>"First-impact challenges"</h2>
      <span class="note">"{@count} of {Challenge.all.size}"</span>
    </header>
    <ul>
      for challenge in Challenge.all {
        is_met = @met.value.names.has(challenge.name)
        <li class.met={is_met}>
          <Icon name={if is_met { icons.circle_check } else { icons.circle_dashed }}/>
          <div><strong>{challenge.title}</strong><p class="note">{challenge.goal}</p></div>
          if is_met { <span class="sr-only">"Done"</span> }
        </li>
      }
    </ul>
  </section>
}
