// The list of everyone whose circle is kept here.
import icons { Icon }
import widgets/dialog
import ../rules/roster { Listener }
import ../state/listeners
import ./name_dialog { NameDialog }
import ./share { Share }

pub view Regulars() {
  if listeners.everyone.is_empty() { return }
  <section class="regulars">
    <h2>"The regulars"</h2>
    <ul tabindex="-1">
      for listener in listeners.everyone { <Regular listener={listener}/> }
    </ul>
  </section>
}

action ask_to_remove(listener: Listener) {
  skip if running

  is_sure = await dialog.confirm(
    "Remove {listener.name}?",
    detail: "This erases their answers from this browser.",
    accept: "Remove",
    is_destructive: true,
  )
  if is_sure { listeners.remove(listener.id) }
}

view Regular(listener: Listener) {
  var is_renaming = false

  <li>
    <div class="who">
      <strong>{listener.name}</strong>
      <small class="muted">
        {Int(listener.tally.rounds).with_noun("round", "rounds")}
        if listener.is_guest { ", sent by link" }
      </small>
    </div>
    if listener.tally.rounds > 0 and not listener.is_guest { <Share listener={listener}/> }
    <button
      class="ghost icon small"
      aria-label="Rename {listener.name}"
      on.click={@is_renaming = true}
    >
      <Icon name={icons.pencil}/>
    </button>
    <button
      class="ghost icon small"
      aria-label="Remove {listener.name}"
      on.click={ask_to_remove(listener)}
    >
      <Icon name={icons.x}/>
    </button>
    if @is_renaming {
      <NameDialog
        title="Change the name"
        accept="Rename"
        owner={listener.id}
        initial={listener.name}
        on.accept={
          listeners.rename(listener.id, value)
          @is_renaming = false
        }
        on.close={@is_renaming = false}
      />
    }
  </li>
}
