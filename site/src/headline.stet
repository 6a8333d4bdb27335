// Makes every choice of what an impact's headline tells. words.stet only puts that into words.
import ./passage { Passage, Verdict }
import ./pulse { Pulse }
import ./side { Side }
import ./totals { Totals }

// In percent.
const least_told_total = 33

// What a headline says of one contact.
pub data Mention { contact: Int, verdict: Verdict }

// What a headline says of one pulse. A setback is any mention other than "through".
pub type Course = setbacks(List<Mention>) | all_the_way | through(contacts: List<Int>)

// There's no first course if every contact was quiet. A second is that of a weaker pulse, which
// came from `second_from`. `back` and `heat` are totals, and are none if they aren't told.
pub data Headline { first: Course?, second: Course?, second_from: Side, back: Int?, heat: Int? }

pub fn Headline.new(pulse: Pulse) -> Headline {
  // A total is told just when it's 33% or more, and no course has its verdict.
  spec shown = Totals(pulse)
  claim if shown.back >= 33 and not says(result.first, :back) and not says(result.second, :back) {
    result.back == shown.back
  } else {
    result.back is none
  }

  claim if shown.heat >= 33 and not says(result.first, :died) and not says(result.second, :died) {
    result.heat == shown.heat
  } else {
    result.heat is none
  }

  (main, weaker) = (course_of(pulse, pulse.heading), course_of(pulse, pulse.heading.opposite()))
  totals = Totals(pulse)

  // A pulse can lose much of its energy without turning back or dying at any one contact, and then
  // that's told too.
  says_back = says(main, :back) or says(weaker, :back)
  says_died = says(main, :died) or says(weaker, :died)

  Headline {
    first: if main is none { weaker } else { main },
    second: if main is none { none } else { weaker },
    second_from: pulse.heading,
    back: if totals.back >= least_told_total and not says_back { totals.back } else { none },
    heat: if totals.heat >= least_told_total and not says_died { totals.heat } else { none },
  }
}

pub fn says(course: Course?, verdict: Verdict) -> Bool {
  course is some(:setbacks(told)) and told.any(mention => mention.verdict == verdict)
}

// The contacts that a pulse went through are only named if nothing else happened to it.
fn course_of(pulse: Pulse, heading: Side) -> Course? {
  told = mentions(pulse, heading)
  setbacks = told.filter(mention => mention.verdict != :through)
  if not setbacks.is_empty() { return Course.setbacks(setbacks) }
  if told.size == pulse.passages.size { return Course.all_the_way }
  if told.is_empty() { return none }
  Course.through(told.map(mention => mention.contact))
}

// What happened to the energy that was heading this way, in the order that it met the contacts, up
// to where it died.
fn mentions(pulse: Pulse, heading: Side) -> List<Mention> {
  spec mostly_went_on = heading == pulse.heading and Totals(pulse).onward > 2 * Totals(pulse).heat

  claim if mostly_went_on {
    every mention in result { mention.verdict != :died }
  }

  // Otherwise each contact is told by its own verdict.
  claim every mention in result {
    acts_at(pulse, heading, mention.contact) and {
      verdict = pulse.passages[mention.contact].verdict()
      mention.verdict == if mostly_went_on and verdict == :died { Verdict.split } else { verdict }
    }
  }

  // A slight setback is never told. Nothing else is left out, unless the pulse died before it.
  claim every mention in result { not is_slight_setback(pulse, heading, mention.contact) }
  claim every contact in 0..pulse.passages.size {
    not acts_at(pulse, heading, contact)
      or is_slight_setback(pulse, heading, contact)
      or any mention in result {
        mention.contact == contact
          or (mention.verdict == :died and is_beyond(contact, mention.contact, heading))
      }
  }

  totals = Totals(pulse)
  carries_on = heading == pulse.heading and totals.onward > 2 * totals.heat
  var told = List<Mention>()
  for turn in 0..pulse.passages.size {
    invariant every contact in 0..pulse.passages.size {
      (if heading == :right { contact } else { pulse.passages.size - 1 - contact }) >= turn
        or not acts_at(pulse, heading, contact)
        or is_slight_setback(pulse, heading, contact)
        or any mention in told { mention.contact == contact }
    }

    contact = if heading == :right { turn } else { pulse.passages.size - 1 - turn }
    verdict = pulse.passages[contact].verdict()
    if pulse.passages[contact].heading != heading or verdict == :quiet { continue }
    if verdict != :through and is_dwarfed(pulse.passages, contact) { continue }

    said: Verdict = if verdict == :died and carries_on { :split } else { verdict }
    told.push(Mention { contact, verdict: said })
    if said == :died { break }
  }

  told
}

// Balls that are lifted together each bring their own energy, so a later contact can have far more.
fn is_dwarfed(passages: [Passage], contact: Int) -> Bool {
  here = passages[contact]
  ahead = if here.heading == :right { passages[contact + 1..] } else { passages[..contact] }
  ahead.any(later => {
    later.heading == here.heading
      and later.verdict() != :quiet
      and here.arrived() < later.arrived() / 4.0
  })
}

// The contact tells of the pulse that's heading this way, and isn't quiet.
spec fn acts_at(pulse: Pulse, heading: Side, contact: Int) -> Bool {
  0 <= contact < pulse.passages.size
    and pulse.passages[contact].heading == heading
    and pulse.passages[contact].verdict() != :quiet
}

spec fn is_beyond(later: Int, contact: Int, heading: Side) -> Bool {
  if heading == :right { later > contact } else { later < contact }
}

// The pulse didn't go through here, but had over four times the energy at some later contact.
spec fn is_slight_setback(pulse: Pulse, heading: Side, contact: Int) -> Bool {
  acts_at(pulse, heading, contact)
    and pulse.passages[contact].verdict() != :through
    and any later, passage in pulse.passages {
      is_beyond(later, contact, heading)
        and acts_at(pulse, heading, later)
        and pulse.passages[contact].arrived() < passage.arrived() / 4.0
    }
}
