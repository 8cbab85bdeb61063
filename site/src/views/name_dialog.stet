// Asks for a listener's name.
import unicode
import widgets/dialog
import ../rules/roster { Name, longest_name }
import ../state/listeners

// `owner` is the listener who's being renamed, and may keep the name that they have.
pub view NameDialog(
  title: Str,
  accept: Str,
  on.accept: Name,
  on.close,
  owner: u32? = none,
  initial: Str = "",
) {
  var typed: Text = initial

  live name = Name.of(unicode.trim(@typed))
  live is_taken = listeners.is_taken(@typed, owner)

  <dialog.Dialog aria-label={title} on.close={on.close()}>
    <form on.submit={if @name is some(name) and not @is_taken { on.accept(name) }}>
      <h2>{title}</h2>
      <label>
        "Name"
        <input autofocus autocomplete="off" maxlength={longest_name} value={edit @typed}/>
      </label>
      if @is_taken {
        <p class="danger" role="alert">"Someone here already has that name."</p>
      }
      <footer>
        <button type="button" on.click={on.close()}>"Cancel"</button>
        <button class="primary" disabled={@name is none or @is_taken}>{accept}</button>
      </footer>
    </form>
  </dialog.Dialog>
}
