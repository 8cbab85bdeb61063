// Gives a listener a link to their circle.
import browser
import icons { Icon }
import widgets/dialog
import ../rules/link
import ../rules/roster { Listener }
import ../state/listeners
import ./name_dialog { NameDialog }

type Step = closed | naming | showing

pub view Share(listener: Listener) {
  var step = Step.closed

  <button
    class="small"
    aria-label="Share the circle of {listener.name}"
    on.click={@step = if listener.name == listeners.default_name { :naming } else { :showing }}
  >
    <Icon name={icons.link}/>
    "Share"
  </button>
  match @step {
    :closed => {}
    :naming => <NameDialog
      title="Who's it from?"
      accept="Get the link"
      on.accept={
        listeners.rename(listener.id, value)
        @step = :showing
      }
      on.close={@step = :closed}
    />
    :showing => <LinkDialog listener={listener} on.close={@step = :closed}/>
  }
}

view LinkDialog(listener: Listener, on.close) {
  var page_address = "{window.location.origin}{window.location.pathname}"
  var notice = ""

  live address = "{@page_address}#{link.write(listener)}"

  action copy_link() {
    skip if running

    is_copied = await Clipboard.write(@address)
    @notice = if is_copied {
      "Copied."
    } else {
      "This browser wouldn't copy it. Select the link instead."
    }
  }

  <dialog.Dialog aria-label="Send your circle" on.close={on.close()}>
    <h2>"Send your circle"</h2>
    <p>
      "The link holds your name and your answers so far. Your friend can compare, and send theirs back."
    </p>
    <label>"Link" <input readonly value={@address}/></label>
    <p role="status">{@notice}</p>
    <footer>
      <button on.click={on.close()}>"Close"</button>
      <button class="primary" autofocus on.click={copy_link()}>"Copy the link"</button>
    </footer>
  </dialog.Dialog>
}
