// Chooses the two who'll listen together.
import icons { Icon }
import widgets/dialog
import ../rules/roster { Listener, Name }
import ../state/listeners
import ./name_dialog { NameDialog }
import ./seats

pub view ListenTogether() {
  var is_seating = false

  <button class="large" on.click={@is_seating = true}>
    <Icon name={icons.headphones}/>"Listen together"
  </button>
  if @is_seating { <Seating on.close={@is_seating = false}/> }
}

fn locals_besides(id: u32?) -> List<Listener> { listeners.locals.filter(it => it.id != id) }

fn chosen_or_first(choices: [Listener], id: u32?) -> u32? {
  if choices.any(it => it.id == id) { id } else { choices.first()?.id }
}

view Seating(on.close) {
  var wanted: (u32?, u32?) = (listeners.seated?.id, none)

  live left = chosen_or_first(locals_besides(@wanted.1), @wanted.0)
  live right = chosen_or_first(locals_besides(@left), @wanted.1)

  // These read the seats first, since an empty one fills with whoever is enrolled.
  fn seat_left(name: Name) {
    other = @right else @left
    @wanted = (listeners.enroll(name), other)
  }

  fn seat_right(name: Name) {
    other = @left else @right
    @wanted = (other, listeners.enroll(name))
  }

  <dialog.Dialog aria-label="Who's listening?" on.close={on.close()}>
    <h2>"Who's listening?"</h2>
    <p>
      "You'll both hear the same twelve pairs, and answer in secret until the end. "
      "The page can't hide your hands, so don't watch each other's."
    </p>
    <div class="sides">
      <Side
        side="left"
        id={@left}
        other={@right}
        on.choose={@wanted = (value, @right)}
        on.seat={seat_left(value)}
      />
      <Side
        side="right"
        id={@right}
        other={@left}
        on.choose={@wanted = (@left, value)}
        on.seat={seat_right(value)}
      />
    </div>
    <button class="ghost swap" on.click={@wanted = (@right, @left)}>
      <Icon name={icons.arrow_left_right}/>"Swap sides"
    </button>
    <footer>
      <button on.click={on.close()}>"Cancel"</button>
      <button
        class="primary"
        disabled={@left is none or @right is none}
        on.click={if @left is some(left) and @right is some(right) { seats.begin(left, right) }}
      >
        "Start together"
      </button>
    </footer>
  </dialog.Dialog>
}

view Side(side: Str, id: u32?, other: u32?, on.choose: u32, on.seat: Name) {
  var is_naming = false

  <div class="side">
    if id is some(chosen) {
      <label>
        "On the {side}"
        <select value={chosen} on.change={on.choose(value)}>
          for choice in locals_besides(other) { <option value={choice.id}>{choice.name}</option> }
        </select>
      </label>
    } else {
      <p class="empty-seat">"Nobody on the {side} yet"</p>
    }
    <button aria-label="Seat a friend on the {side}" on.click={@is_naming = true}>
      <Icon name={icons.user_plus}/>"Seat a friend"
    </button>
  </div>
  if @is_naming {
    <NameDialog
      title="Who's on the {side}?"
      accept="Take the seat"
      on.accept={
        @is_naming = false
        on.seat(value)
      }
      on.close={@is_naming = false}
    />
  }
}
