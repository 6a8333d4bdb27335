// The keyboard shortcuts, and the dialog that lists them and explains the page.
import widgets/dialog
import widgets/shortcuts { Command }
import ./desk
import ./passage { Verdict }
import ./verdicts { Mark }
import ./sound
import ./workshop

type Action = swing | pause | stop | replay | sound | undo | help

const commands: List<Command<Action>> = [
  Command { id: :swing, label: "Swing", keys: "s" },
  Command { id: :pause, label: "Pause or resume", keys: "p" },
  Command { id: :stop, label: "Stop", keys: "x" },
  Command { id: :replay, label: "Replay the charted impact", keys: "r" },
  Command { id: :sound, label: "Turn sound on or off", keys: "m" },
  Command { id: :undo, label: "Undo a change to the row", keys: "mod+z" },
  Command { id: :help, label: "Show this help", keys: "?" },
]

var listener = shortcuts.Listener()
var is_open = false

pub fn press(key: KeyEvent) {
  chosen = @listener.press(key, commands) else return
  match chosen {
    :swing => desk.start()
    :pause => desk.toggle_pause()
    :stop => desk.stop()
    :replay => desk.replay(desk.chosen)
    :sound => sound.toggle()
    :undo => workshop.undo_change()
    :help => @is_open = true
  }
}

pub view HelpButton() {
  <button class="small ghost" on.click={@is_open = true}>"How it works"</button>
  if @is_open {
    <dialog.Dialog class="help" aria-label="About the cradle" on.close={@is_open = false}>
      <div class="stack">
        <div class="row">
          <h2>"How it works"</h2>
          <button class="small end" on.click={@is_open = false}>"Close"</button>
        </div>
        <Explanation/>
        <h3>"Keys"</h3>
        <shortcuts.Sheet commands={commands}/>
      </div>
    </dialog.Dialog>
  }
}

view Explanation() {
  <p>
    "Where two balls meet, they flatten a little and push each other apart. "
    "The page works that out half a microsecond at a time, from their weights, materials and gaps. "
    "A real squeeze is too small to see, so the picture exaggerates it. "
    "You can grab a ball even in slow motion, and the picture keeps its zoom until you let go."
  </p>
  <h3>"Reading the chart"</h3>
  <p>
    "Each percentage is a share of the energy that the whole row had as the impact began. "
    "A ball that isn’t squeezed at all takes no part. Its ribbon is gray, and its energy has a total of its own. "
    "Such a ball doesn’t count toward “Mixed team”. "
    "Among the other balls, “on” is the way that most of the energy was heading."
  </p>
  <p>
    "What reaches a contact goes on, goes back, becomes heat, or trails along with the ball that brought it. "
    "Where two pulses meet, a contact tells of the one that’s heading with most of the energy, so a ball that bounces off from the other side can read as “through”. "
    "A contact that only a weaker pulse from the other side reaches tells of that one, and its mark faces the other way."
  </p>
  <dl class="meanings">
    for verdict in Verdict.all {
      <dt class="tone-{verdict.name}"><Mark verdict={verdict} heading={:right}/>{verdict.label}</dt>
      <dd>{meaning(verdict)}</dd>
    }
  </dl>
  <p>
    "An impact may end while a slow ball is still crossing a gap. "
    "That contact then reads “quiet”, and the balls may meet in a later impact."
  </p>
  <p>
    "The headline follows the pulse from contact to contact, up to where it died. "
    "It passes over a “split”, “back” or “died” whose figures come to under a quarter of those at a later contact of the same pulse. "
    "If over twice as much went on as became heat, it says that the pulse heading “on” split, even at a contact that reads “died”, and carries on."
  </p>
  <p>
    "A pulse can lose a little at every contact. "
    "So a headline that doesn’t say “turned back” adds how much came back, if that’s 33% or more. "
    "Likewise, one that doesn’t say “died” ends with the heat."
  </p>
  <h3>"Swinging from both ends"</h3>
  <p>
    "With “Both ends” chosen, Swing lifts the same number of balls from each end, to the same angle, and lets them all go together. "
    "Each hand can lift up to half of the row. "
    "If the two ends bring the same energy, “on” is rightward. "
    "A row that reads the same from either end stays its own mirror image, so a middle ball stays still. "
    "A swing from both ends can be kept and compared like any other, but it meets no challenge. "
    "Dragging a ball still lifts just its own side."
  </p>
  <h3>"Keeping and comparing"</h3>
  <p>
    "Keep saves the latest swing’s first impact, with the row and lift that made it. "
    "This browser remembers six results, A to F, and Rehang swings one again. "
    "A dragged ball is let go from the whole degree that Angle shows, so any swing can be repeated."
  </p>
  <p>
    "The result that you keep becomes the baseline, or you can choose another. "
    "At the foot of the page, it’s set against the first impact of each new swing. "
    "Equal shares have equally wide ribbons in both charts, but each has its own times. "
    "Balls and contacts are matched by number, if the rows are equally long, and ≠ marks a verdict that differs."
  </p>
  <p>
    "While there’s a baseline, Copy link includes it. "
    "Someone who hasn’t kept it sees it as “Shared”, and can keep it too."
  </p>
}

table meaning(verdict: Verdict) -> Str {
  :through => "At least three quarters of what arrived went on."
  :split   => "It was divided, or much of it trailed, and no other word fits."
  :back    => "More than half of it turned back."
  :died    => "At least a third of it became heat, and that’s more than went either way."
  :quiet   => "Less than 2% of the energy went on, went back or was lost here."
}
