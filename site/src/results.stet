// The results that this browser has kept, and the one that's the baseline. This only reads the
// desk, so it can't disturb a swing.
import storage
import widgets/toasts
import ./album { Album, Letter }
import ./desk
import ./setup { Setup }
import ./trial { Trial }

live saved = storage.slot("results", Album(), on.outside_change: follow_album())

pub data Kept { key letter: Letter, setup: Setup }

pub live kept =
  Letter.all.filter_map(letter => { Kept { letter, setup: try @saved.value.get(letter) } })

// Each tab has a baseline of its own.
pub var baseline: Trial? = none

pub live baseline_letter = if @baseline is some(found) {
  @saved.value.letter_of(found.setup)
} else {
  none
}

// Whether the baseline came from a link, and hasn't been kept since.
var is_shared = false

// A result that's kept goes by the code that it was kept with, which may have another last gap.
pub fn choose(found: Trial) {
  at = @kept.find_where(each => each.setup.is_same_as(found.setup))
  @baseline = if at is some(i) { Trial { ..found, setup: @kept[i].setup } } else { found }
  @is_shared = at is none
}

pub fn choose_none() { @baseline = none }

// A long impact takes a while to work out, which would stall a swing. One that has just been kept
// is the baseline, so that's used.
pub fn trial_of(swung: Setup) -> Trial {
  if @baseline is some(found) and found.setup == swung { return found }
  trial.run(swung) else panic("a kept result has an impact")
}

pub fn keep(found: Trial) {
  swung = found.setup
  match @saved.change(it => it.keep(swung)) {
    :added(letter) => toasts.show("Kept as {letter.label}.", kind: :success)
    :already(letter) => toasts.show("This row and lift are already kept as {letter.label}.")
    :refused => {
      toasts.show("Six results are kept already. Remove one to keep this.", kind: :warning)
      return
    }
  }

  choose(found)
}

pub fn keep_latest() { keep(desk.latest else return) }

pub fn remove(letter: Letter) {
  @saved.change(it => it.remove(letter))
  follow_album()
}

// Removing the baseline leaves none, whichever tab removes it.
fn follow_album() {
  if @baseline_letter is not none { @is_shared = false } else if not @is_shared { choose_none() }
}
