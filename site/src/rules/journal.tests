import ./sitting { Results, Sitting }

// With few listeners and names, changes often meet.
type Who = u32 where it < 4
type Small = u32 where it < 4

type Change =
  | enroll(Small)
  | play(Who, Who, u16)
  | link(Who, Small)
  | rename(Who, Small)
  | remove(Who)

const names: List<Name> = ["Me", "Ana", "ana", "Ana 2"]

fn falling(rounds: u32) -> Tally {
  Tally.from_counts(rounds, [rounds; 12]) else panic("those are whole rounds")
}

fn earlier_roster() -> Roster {
  var roster = Roster()
  for id in 0..2 { roster.enroll(u32(id), names[id]) }
  roster.welcome(Listener { id: 2, name: "Cy", tally: falling(1) })
  roster
}

fn results(ids: [u32], falls: u16) -> Results {
  var played = Sitting(ids, 1)
  for i in 0..12 {
    for seat in 0..ids.size {
      played.answer(seat, if (falls >> (i + seat)) & 1 == 1 { :down } else { :up })
    }
  }

  played.results() else panic("every pair was answered")
}

fn make(edit roster: Roster, change: Change, fresh_id: u32) {
  match change {
    :enroll(name) => roster.enroll(fresh_id, names[name])
    :play(one, other, falls) => {
      ids: List<u32> = if one == other { [one] } else { [one, other] }
      _ = roster.credit(results(ids, falls))
    }
    :link(id, rounds) => roster.welcome(Listener { id, name: "Ana", tally: falling(rounds) })
    :rename(id, name) => roster.rename(id, names[name])
    :remove(id) => roster.remove(id)
  }
}

// The saves of a tab that makes these changes, and hears nothing from any other.
fn saves_for(tab: u32, changes: [Change]) -> List<Save> {
  var saves = List<Save>(), roster = earlier_roster()
  for i, change in changes {
    before = copy roster
    make(edit roster, change, 1_000_000 * tab + u32(i))

    // The ids run backward, so only the steps can give the order.
    saves = tidied(saves + [Save("{tab} {999_999 - i}", saves, before, roster)])
    expect replay(earlier_roster(), saves) == roster
  }

  saves
}

test "one tab's saves give just the roster that its changes made" (changes: [Change; 12]) {
  saves = saves_for(1, changes)
  expect json.try_decode<List<Save>>(json.encode(saves)) == saves
}

test "two tabs' rounds all count once, unless either has removed the listener" (
  first: [Change; 5],
  second: [Change; 5],
) {
  (ones, others) = (saves_for(1, first), saves_for(2, second))
  merged = replay(earlier_roster(), ones + others)
  expect merged == replay(earlier_roster(), tidied(others + ones))
  apart = replay(earlier_roster(), ones).listeners + replay(earlier_roster(), others).listeners
  for id in 0..2 {
    found = merged.locals().filter(it => it.id == id).map(it => it.tally)
    match apart.filter(it => it.id == id and not it.is_guest) {
      [one, other] => expect found == [one.tally.plus(other.tally)]
      else => expect found == []
    }
  }

  for friend in apart {
    if [first, second].any(changes => changes.any(it => it is :remove(id) and id == friend.id)) {
      continue
    }

    expect merged.listeners.count(
      it => it.id == friend.id and it.tally.rounds >= friend.tally.rounds
    ) == 1
  }

  expect merged.listeners.all(it => not merged.is_taken(it.name, owner: it.id))
}

test "a removal outlasts whatever another tab does before it hears" (
  id: Who,
  changes: [Change; 5],
) {
  if changes.has(:remove(id)) { return }
  saves = saves_for(1, [:link(id, 1), :remove(id)]) + saves_for(2, changes)
  expect replay(earlier_roster(), saves).listeners.all(it => it.id != id)
}
