// Takes in a friend's circle when the page is opened by their link.
import router
import widgets/toasts
import ../rules/link
import ./listeners
import ./screens

task open_link {
  restart on router.fragment()

  if not router.fragment().starts_with(link.prefix) { return }
  if link.read_guest(router.fragment()) is some(guest) {
    listeners.welcome(guest)
    screens.show(:compare)
  } else {
    toasts.show(
      "That link is damaged. Ask your friend to send it again.",
      kind: :error,
      duration: 0s,
    )
  }

  // Otherwise a reload would bring back a guest who has been removed.
  router.replace("#")
}
