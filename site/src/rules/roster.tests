import ./sitting { Sitting }

fn one_round() -> Tally {
  Tally.from_counts(1, [1; 12]) else panic("that's a whole round")
}

// The left listener hears every pair go up, and the right one hears them go down.
fn played_by(ids: [u32]) -> Results {
  var played = Sitting(ids, 1)
  for _ in 0..12 {
    for seat in 0..ids.size {
      played.answer(seat, if seat == 0 { :up } else { :down })
    }
  }

  played.results() else panic("every pair was answered")
}

test "a round for two counts for both or for neither" {
  var roster = Roster {}
  for id in 1..=3 { roster.enroll(u32(id), "Ana") }
  roster.welcome(Listener { id: 7, name: "Cy", is_guest: true })
  absent: u32 = each(7, 8)
  expect not roster.credit(played_by(each([1, absent], [absent, 1])))
  expect roster.listeners.all(it => it.tally.rounds == 0)

  expect roster.credit(played_by([3, 1]))
  expect roster.listeners.map(it => (it.tally.rounds, it.tally.falls[0]))
    == [(1, 1), (0, 0), (1, 0), (0, 0)]
}

test "a round isn't added to answers that came by a link" {
  var roster = Roster {}
  roster.welcome(Listener { id: 7, name: "Ana", tally: one_round(), is_guest: true })
  expect not roster.credit(played_by([7]))
  expect roster.listeners.map(it => it.tally) == [one_round()]
}

test "any number of friends can share any name" (name: Name) {
  var roster = Roster {}
  for id in 0..12 { roster.welcome(Listener { id: u32(id), name }) }
  expect Set.of(roster.listeners.map(it => it.name)).size == 12
}

test "the longest name makes room for its number" {
  var roster = Roster {}
  for id in 0..10 {
    roster.welcome(Listener { id: u32(id), name: "Bartholomew Fielding" })
  }

  expect roster.listeners[1].name == "Bartholomew Fieldi 2"
  expect roster.listeners[9].name == "Bartholomew Field 10"
}

test "a name that has room for its number is kept whole, in any script" {
  name: Name = each("Александра", "佐々木小次郎です", "Bartholomew Fieldé")
  var roster = Roster {}
  for id in 0..2 { roster.welcome(Listener { id: u32(id), name }) }
  expect roster.listeners[1].name == "{name} 2"
}
