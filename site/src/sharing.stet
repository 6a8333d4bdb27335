// Keeps the setup in the page's address, so that it outlasts a reload and can be sent to a friend.
import browser
import icons { Icon }
import router
import widgets/toasts
import ./desk
import ./link

// A browser limits how often the address may change, and a slider makes many changes.
const settling_time = 400ms

task open_link {
  if router.query("row") is some(code) {
    if link.parse(code) is some(shared) {
      desk.set_up(shared)
    } else {
      toasts.show("That link’s row couldn’t be read, so here is another.", kind: :warning)
    }
  }

  if not Window.matches_media("(prefers-reduced-motion: reduce)") { desk.start() }
}

task follow_setup {
  restart on desk.current_setup

  await sleep(settling_time)
  update_address()
}

fn update_address() { router.replace("?row={link.write(desk.current_setup)}") }

action copy_link() {
  skip if running

  update_address()
  if await Clipboard.write(window.location.href) {
    toasts.show("A link to this row has been copied.", kind: :success)
  } else {
    toasts.show("This browser wouldn’t copy the link. It’s in the address bar.", kind: :warning)
  }
}

pub view ShareButton() {
  <button class="small ghost" on.click={copy_link()}><Icon name={icons.link}/>"Copy link"</button>
}
