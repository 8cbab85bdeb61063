// The bars above the screen, each of which stays until it's dismissed. They show in this order.

pub table Notice | id: Literal    | tone: Literal | words: Str {
  unreadable     | "unreadable"   | "warning"     | "The answers saved in this browser couldn't be read, so the page has started without them."
  unsaved        | "unsaved"      | "danger"      | "Your changes couldn't be saved on this device."
  damaged_link   | "damaged-link" | "danger"      | "That link is damaged. Ask your friend to send it again."
}

pub var showing = Set<Notice>()

pub fn show(notice: Notice) { @showing.add(notice) }

pub fn dismiss(notice: Notice) { _ = @showing.swap_remove(notice) }

pub fn scroll_to(notice: Notice) { Window.scroll_into_view(notice.id) }
