// Keeps the setup and any baseline in the page's address, so that they outlast a reload and can be
// sent to a friend.
import browser
import icons { Icon }
import router
import widgets/toasts
import ./desk
import ./link
import ./results
import ./trial

// A browser limits how often the address may change, and a slider makes many changes.
const settling_time = 400ms

task open_link {
  if router.query("row") is some(code) {
    if link.parse(code) is some(shared) {
      desk.set_up(shared)
    } else {
      toasts.show("That link’s row couldn’t be read, so here is another.", kind: :warning)
    }
  }

  if router.query("vs") is some(code) { open_baseline(code) }
  if not Window.matches_media("(prefers-reduced-motion: reduce)") { desk.start() }
}

fn open_baseline(code: Str) {
  shared = link.parse(code) else return warn_of_baseline("couldn’t be read")
  results.choose(trial.run(shared) else return warn_of_baseline("has no impact"))
}

fn warn_of_baseline(fault: Str) {
  toasts.show("That link’s baseline {fault}, so there’s no comparison.", kind: :warning)
}

live baseline_setup = results.baseline?.setup

task follow_setup {
  restart on desk.current_setup, @baseline_setup

  await sleep(settling_time)
  update_address()
}

fn update_address() {
  row = link.write(desk.current_setup)
  if @baseline_setup is some(baseline) {
    router.replace("?row={row}&vs={link.write(baseline)}")
  } else {
    router.replace("?row={row}")
  }
}

action copy_link() {
  skip if running

  update_address()
  if await Clipboard.write(window.location.href) {
    subject = if @baseline_setup is none { "this row" } else { "this row and the baseline" }
    toasts.show("A link to {subject} has been copied.", kind: :success)
  } else {
    toasts.show("This browser wouldn’t copy the link. It’s in the address bar.", kind: :warning)
  }
}

pub view ShareButton() {
  <button class="small ghost" on.click={copy_link()}><Icon name={icons.link}/>"Copy link"</button>
}
