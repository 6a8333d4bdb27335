// Which contacts a headline tells of, and what it says of each.
import ./passage { Passage, Verdict }
import ./pulse { Pulse }
import ./side { Side }
import ./totals { Totals }

pub data Event { contact: Int, verdict: Verdict }

// What happened to the energy that was heading this way, in the order that it met the contacts, up
// to where it died.
pub fn events(pulse: Pulse, heading: Side) -> List<Event> {
  spec mostly_went_on = heading == pulse.heading and Totals(pulse).onward > 2 * Totals(pulse).heat

  claim if mostly_went_on {
    every event in result { event.verdict != :died }
  }

  // Otherwise each contact is told by its own verdict.
  claim every event in result {
    acts_at(pulse, heading, event.contact) and {
      verdict = pulse.passages[event.contact].verdict()
      event.verdict == if mostly_went_on and verdict == :died { Verdict.split } else { verdict }
    }
  }

  // A slight setback is never told. Nothing else is left out, unless the pulse died before it.
  claim every event in result { not is_slight_setback(pulse, heading, event.contact) }
  claim every contact in 0..pulse.passages.size {
    not acts_at(pulse, heading, contact)
      or is_slight_setback(pulse, heading, contact)
      or any event in result {
        event.contact == contact
          or (event.verdict == :died and is_beyond(contact, event.contact, heading))
      }
  }

  totals = Totals(pulse)
  carries_on = heading == pulse.heading and totals.onward > 2 * totals.heat
  var told = List<Event>()
  for turn in 0..pulse.passages.size {
    invariant every contact in 0..pulse.passages.size {
      (if heading == :right { contact } else { pulse.passages.size - 1 - contact }) >= turn
        or not acts_at(pulse, heading, contact)
        or is_slight_setback(pulse, heading, contact)
        or any event in told { event.contact == contact }
    }

    contact = if heading == :right { turn } else { pulse.passages.size - 1 - turn }
    verdict = pulse.passages[contact].verdict()
    if pulse.passages[contact].heading != heading or verdict == :quiet { continue }
    if verdict != :through and is_dwarfed(pulse.passages, contact) { continue }

    said: Verdict = if verdict == :died and carries_on { :split } else { verdict }
    told.push(Event { contact, verdict: said })
    if said == :died { break }
  }

  told
}

// Balls that are lifted together each bring their own energy, so a later contact can have far more.
fn is_dwarfed(passages: [Passage], contact: Int) -> Bool {
  here = passages[contact]
  ahead = if here.heading == :right { passages[contact + 1..] } else { passages[..contact] }
  ahead.any(later => {
    later.heading == here.heading
      and later.verdict() != :quiet
      and here.arrived() < later.arrived() / 4.0
  })
}

// The contact tells of the pulse that's heading this way, and isn't quiet.
spec fn acts_at(pulse: Pulse, heading: Side, contact: Int) -> Bool {
  0 <= contact < pulse.passages.size
    and pulse.passages[contact].heading == heading
    and pulse.passages[contact].verdict() != :quiet
}

spec fn is_beyond(later: Int, contact: Int, heading: Side) -> Bool {
  if heading == :right { later > contact } else { later < contact }
}

// The pulse didn't go through here, but had over four times the energy at some later contact.
spec fn is_slight_setback(pulse: Pulse, heading: Side, contact: Int) -> Bool {
  acts_at(pulse, heading, contact)
    and pulse.passages[contact].verdict() != :through
    and any later, passage in pulse.passages {
      is_beyond(later, contact, heading)
        and acts_at(pulse, heading, later)
        and pulse.passages[contact].arrived() < passage.arrived() / 4.0
    }
}
