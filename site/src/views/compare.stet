// The screen that puts two listeners' circles side by side.
import ../rules/comparison { Outcome, notes_with }
import ../rules/pitch { Note }
import ../rules/roster { Listener }
import ../rules/tally { Tally }
import ../state/listeners
import ../state/screens
import ./chair { SeatFriend }
import ./circle { Circle }
import ./differences { Differences }
import ./regulars { Regulars }

pub view Compare() {
  var left_id: u32? = screens.featured_id else listeners.seated?.id

  live tested = listeners.everyone.filter(it => it.tally.rounds > 0)
  live left: Listener? = @tested.first_where(it => it.id == @left_id) else @tested.first()
  live others = @tested.filter(it => it.id != @left?.id)
  live right: Listener? = @others.first_where(it => it.id == listeners.rival_id) else @others.last()

  // Choosing whoever is on the left swaps the two.
  fn choose_right(id: u32) {
    if id == @left?.id { @left_id = @right?.id }
    listeners.choose_rival(id)
  }

  <div class="compare">
    <div class="mirrors">
      <Mirror
        label="First listener"
        shown={@left}
        facing={@right}
        choices={@tested}
        on.choose={@left_id = value}
      />
      <Mirror
        label="Second listener"
        shown={@right}
        facing={@left}
        choices={@tested}
        on.choose={choose_right(value)}
      />
    </div>
    if @left is some(left) and @right is some(right) {
      <Differences left={left} right={right}/>
    } else {
      <Invitation only={@left}/>
    }
  </div>
  <Regulars/>
}

fn notes(wanted: Outcome, one: Listener?, other: Listener?) -> List<Note> {
  (some(first), some(second)) = (one, other) else return []
  notes_with(wanted, first.tally, second.tally)
}

view Mirror(label: Str, shown: Listener?, facing: Listener?, choices: [Listener], on.choose: u32) {
  <div class="mirror" class.vacant={shown is none}>
    <Circle
      name={shown?.name else label}
      answers={shown?.tally else Tally()}
      marked={notes(:disagree, shown, facing)}
      ringed={notes(:may_disagree, shown, facing)}
    />
    if shown is some(listener) and choices.size > 1 {
      <select aria-label={label} value={listener.id} on.change={on.choose(value)}>
        for choice in choices { <option value={choice.id}>{choice.name}</option> }
      </select>
    }
  </div>
}

// Says what's missing, while there's at most one circle.
view Invitation(only: Listener?) {
  <section class="invitation">
    if only is some(listener) and not listener.is_guest {
      <h2>"Now find a second pair of ears"</h2>
      <p class="muted">
        "Hand a friend the headphones or share your link, and see which pairs they hear upside down."
      </p>
      <div class="row"><SeatFriend/></div>
    } else {
      <h2>
        if only is some(guest) {
          "Do you hear what {guest.name} hears?"
        } else {
          "Whose up is down?"
        }
      </h2>
      <p class="muted">
        "It takes two circles to disagree. Draw yours by listening to twelve pairs of notes."
      </p>
      <button class="primary large" on.click={screens.show(:listen)}>"Go and listen"</button>
    }
  </section>
}
