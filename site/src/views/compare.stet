// The screen that puts two listeners' circles side by side.
import ../rules/comparison { Outcome, notes_with }
import ../rules/pitch { Note }
import ../rules/roster { Listener }
import ../rules/tally { Tally }
import ../state/compared
import ../state/screens
import ./chair { SeatFriend }
import ./circle { Circle }
import ./differences { Differences }
import ./regulars { Regulars }

pub view Compare() {
  <div class="compare">
    <div class="mirrors">
      <Mirror
        label="First listener"
        shown={compared.left}
        facing={compared.right}
        on.choose={compared.choose_left(value)}
      />
      <Mirror
        label="Second listener"
        shown={compared.right}
        facing={compared.left}
        on.choose={compared.choose_right_or_swap(value)}
      />
    </div>
    if compared.left is some(left) and compared.right is some(right) {
      <Differences left={left} right={right}/>
    } else {
      <Invitation only={compared.left}/>
    }
  </div>
  <Regulars/>
}

fn notes(wanted: Outcome, one: Listener?, other: Listener?) -> List<Note> {
  (some(first), some(second)) = (one, other) else return []
  notes_with(wanted, first.tally, second.tally)
}

view Mirror(label: Str, shown: Listener?, facing: Listener?, on.choose: u32) {
  <div class="mirror" class.vacant={shown is none}>
    <Circle
      name={shown?.name else label}
      answers={shown?.tally else Tally()}
      marked={notes(:disagree, shown, facing)}
      ringed={notes(:may_disagree, shown, facing)}
    />
    if shown is some(listener) and compared.choices.size > 1 {
      <select aria-label={label} value={listener.id} on.change={on.choose(value)}>
        for choice in compared.choices { <option value={choice.id}>{choice.name}</option> }
      </select>
    }
  </div>
}

// Says what's missing, while there's at most one circle.
view Invitation(only: Listener?) {
  <section class="invitation">
    if only is some(listener) and not listener.is_guest {
      <h2>"Now find a second pair of ears"</h2>
      <p class="muted">
        "Hand a friend the headphones or share your link, and see which pairs they hear upside down."
      </p>
      <div class="row"><SeatFriend/></div>
    } else {
      <h2>
        if only is some(guest) {
          "Do you hear what {guest.name} hears?"
        } else {
          "Whose up is down?"
        }
      </h2>
      <p class="muted">
        "It takes two circles to disagree. Draw yours by listening to twelve pairs of notes."
      </p>
      <button class="primary large" on.click={screens.show(:listen)}>"Go and listen"</button>
    }
  </section>
}
