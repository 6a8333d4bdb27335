// The results that have been kept. Only each one's row and lift is saved, written as in a link, so
// its figures are always those that a swing would give.
import json { Json }
import ./link
import ./setup { Setup }

pub table Letter | label: Str {
  a              | "A"
  b              | "B"
  c              | "C"
  d              | "D"
  e              | "E"
  f              | "F"
}

pub type Keeping = added(Letter) | already(Letter) | refused

pub type Album { codes: Map<Letter, Text> = Map() }
pub Album is Json

pub fn Album.new() -> Album { Album {} }

// A code that has been damaged leaves its letter free, and doesn't spoil the others.
pub fn Album.get(self, letter: Letter) -> Setup? {
  found = try link.parse(try @codes.get(letter))
  if found.has_impact() { found } else { none }
}

fn Album.holds(self, letter: Letter, wanted: Setup) -> Bool {
  @get(letter) is some(found) and found.is_same_as(wanted)
}

pub fn Album.letter_of(self, wanted: Setup) -> Letter? {
  Letter.all.first_where(letter => @holds(letter, wanted))
}

pub fn Album.keep(edit self, swung: Setup) -> Keeping {
  // Nothing that was kept is dropped or changed.
  claim every letter: Letter {
    if old @get(letter) is some(earlier) { @get(letter) == earlier }
  }

  // A new result takes the first free letter.
  claim if result is :added(given) {
    @codes.get(given) == link.write(swung)
      and old @get(given) is none
      and every letter: Letter { Int(letter) >= Int(given) or old @get(letter) is not none }
  }

  // Only a seventh is refused, and the same one is never added twice.
  spec is_new = every letter: Letter { not old @holds(letter, swung) }
  claim (result == :refused) == (is_new and every letter: Letter { old @get(letter) is not none })
  claim if result is :already(given) { @holds(given, swung) } else { is_new }
  claim every letter: Letter {
    result == :added(letter) or @codes.get(letter) == old @codes.get(letter)
  }

  if @letter_of(swung) is some(letter) { return :already(letter) }
  free = Letter.all.first_where(letter => @get(letter) is none) else return :refused
  @codes[free] = link.write(swung)
  :added(free)
}

pub fn Album.remove(edit self, removed: Letter) {
  claim @get(removed) is none
  claim every letter: Letter { letter == removed or @get(letter) == old @get(letter) }

  _ = @codes.swap_remove(removed)
}
