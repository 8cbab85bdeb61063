// Chooses whose circle the next round goes to.
import icons { Icon }
import ../state/ear_test
import ../state/listeners
import ../state/screens
import ./name_dialog { NameDialog }

pub view Chair() {
  <div class="row" role="group" aria-label="In the chair">
    <span class="muted">"In the chair"</span>
    for listener in listeners.locals {
      <button
        class="seat"
        aria-pressed={listener.id == listeners.seated?.id}
        on.click={listeners.seat(listener.id)}
      >
        {listener.name}
      </button>
    }
    <SeatFriend/>
  </div>
}

pub view SeatFriend() {
  var is_asking = false

  <button disabled={ear_test.sitting is not none} on.click={@is_asking = true}>
    <Icon name={icons.user_plus}/>
    "Seat a friend"
  </button>
  if @is_asking {
    <NameDialog
      title="Who's next?"
      accept="Take the chair"
      on.accept={
        @is_asking = false
        listeners.seat_newcomer(value)
        screens.show(:listen)
      }
      on.close={@is_asking = false}
    />
  }
}
