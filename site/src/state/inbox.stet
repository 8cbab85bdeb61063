// Takes in a friend's circle when the page is opened by their link.
import router
import ../rules/link
import ./compared
import ./listeners
import ./notices
import ./screens

action report_damage() {
  restart if running

  notices.show(:damaged_link)

  // The router puts the scroll back where it was, so this has to come a frame later.
  _ = await Window.next_frame()
  notices.scroll_to(:damaged_link)
}

task open_link {
  restart on router.fragment()

  if not router.fragment().starts_with(link.prefix) { return }
  if link.read_guest(router.fragment()) is some(guest) {
    notices.dismiss(:damaged_link)
    listeners.welcome(guest)
    compared.choose_right(guest.id)
    screens.show(:compare)
  } else {
    report_damage()
  }

  // Otherwise a reload would bring back a guest who has been removed.
  router.replace("#")
}
