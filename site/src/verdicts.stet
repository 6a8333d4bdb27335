// The foot of the chart, which says what became of the pulse at each contact.
import ./passage { Passage, Verdict }
import ./pulse { Pulse }
import ./sampling { climax }
import ./side { Side }
import ./totals { percent }
import ./words

// The verdicts that lie beyond `progress` are dimmed. Those that are marked differ from another
// chart's.
pub view Verdicts(
  pulse: Pulse,
  name: HtmlName = "verdict",
  progress: F64 = 1.0,
  marked: List<Int> = [],
) {
  live climaxes = List.filled_by(pulse.passages.size, contact => climax(pulse, contact))

  <ol class="verdicts">
    for contact, passage in pulse.passages key contact {
      <li
        id="{name}-{contact + 1}"
        class.ahead={progress < @climaxes[contact]}
        class.marked={marked.has(contact)}
      >
        <span class="sr-only">"At {words.contact_name(contact)}: "</span>
        <strong class="tone-{passage.verdict().name}">
          <Mark verdict={passage.verdict()} heading={passage.heading}/>
          <span aria-hidden="true">{passage.verdict().label}</span>
        </strong>
        if marked.has(contact) {
          <span class="differs" role="img" aria-label="This verdict differs">"≠"</span>
        }
        if passage.verdict() == :quiet {
          <Heat passage={passage}/>
        } else {
          <Shares passage={passage}/>
        }
      </li>
    }
  </ol>
}

view Shares(passage: Passage) {
  <Share share={passage.onward} word="on" class="tone-onward"/>
  <Share share={passage.back} word="back" class="tone-back"/>
  <Heat passage={passage}/>
  <Share share={passage.trails} word="trails" class="tone-trails"/>
}

view Heat(passage: Passage) {
  <Share share={passage.heat} word="heat" class="tone-heat"/>
}

view Share(share: F64, word: Str, ...small) {
  if percent(share) > 0 { <small ...>"{percent(share)}% {word}"</small> }
}

pub view Mark(verdict: Verdict, heading: Side) {
  <svg
    class="mark tone-{verdict.name}"
    viewBox="-12 -8 24 16"
    role="img"
    aria-label={verdict.phrase}
  >
    <path d={stroke(verdict)} transform="scale({heading.sign} 1)"/>
  </svg>
}

// These are drawn for a pulse that's heading right.
table stroke(verdict: Verdict) -> Str {
  :through => "M -9 0 H 9 M 4 -5 L 9 0 L 4 5"
  :split   => "M -10 0 H -3 L 8 -5 M -3 0 L 8 5 M 4 -6.5 L 8 -5 L 6.5 -1.5 M 4 6.5 L 8 5 L 6.5 1.5"
  :back    => "M -6 -5 H 3 A 4 4 0 0 1 3 3 H -8 M -4.5 -0.5 L -8 3 L -4.5 6.5"
  :died    => "M -10 0 H -3 M 1 -4 L 9 4 M 1 4 L 9 -4"
  :quiet   => "M 0 0 H 0.1"
}
