// Takes in a friend's circle when the page is opened by their link.
import router
import ../rules/link
import ./listeners
import ./screens

pub var shows_damaged_notice = false

action show_notice() {
  restart if running

  @shows_damaged_notice = true

  // The router puts the scroll back where it was, so this has to come a frame later.
  _ = await Window.next_frame()
  Window.scroll_into_view("damaged-link")
}

pub fn dismiss_notice() { @shows_damaged_notice = false }

task open_link {
  restart on router.fragment()

  if not router.fragment().starts_with(link.prefix) { return }
  if link.read_guest(router.fragment()) is some(guest) {
    dismiss_notice()
    listeners.welcome(guest)
    screens.show(:compare)
  } else {
    show_notice()
  }

  // Otherwise a reload would bring back a guest who has been removed.
  router.replace("#")
}
