import ./roster { Listener, Name }
import ./sitting { Results, Sitting }
import ./tally { Tally }

// With few listeners and names, errands often meet.
type Who = u32 where it < 4
type Small = u32 where it < 4

type Errand =
  | enroll(Small)
  | play(Who, Who, u16)
  | link(Who, Small)
  | rename(Who, Small)
  | remove(Who)

const names: List<Name> = ["Me", "Ana", "ana", "Ana 2"]

fn falling(rounds: u32) -> Tally {
  Tally.from_counts(rounds, [rounds; 12]) else panic("those are whole rounds")
}

fn earlier_roster() -> Roster {
  var roster = Roster()
  for id in 0..2 { roster.enroll(u32(id), names[id]) }
  roster.welcome(Listener { id: 2, name: "Cy", tally: falling(1) })
  roster
}

fn played_by(ids: [u32], is_fall: fn(Int, Int) -> Bool) -> Results {
  var played = Sitting(ids, 1)
  for i in 0..12 {
    for seat in 0..ids.size {
      played.answer(seat, if is_fall(seat, i) { :down } else { :up })
    }
  }

  played.results() else panic("every pair was answered")
}

// A listener who's named twice plays alone. The bits of `falls` give the answers.
fn drawn_round(one: u32, other: u32, falls: u16) -> Results {
  ids: List<u32> = if one == other { [one] } else { [one, other] }
  played_by(ids, (seat, i) => (falls >> (i + seat)) & 1 == 1)
}

// The plain model changes a roster directly, and knows nothing of deeds or saves.
fn make(edit roster: Roster, errand: Errand, fresh_id: u32) {
  match errand {
    :enroll(name) => roster.enroll(fresh_id, names[name])
    :play(one, other, falls) => {
      if not [one, other].all(id => roster.locals().any(it => it.id == id)) { return }
      for sheet in drawn_round(one, other, falls).sheets {
        counts = List.filled_by(
          12,
          first => u32(if sheet.round.answer_to(first) == :down { 1 } else { 0 }),
        )
        roster.add_rounds(sheet.listener_id, Tally.from_counts(1, counts) else panic("it's whole"))
      }
    }
    :link(id, rounds) => roster.welcome(Listener { id, name: "Ana", tally: falling(rounds) })
    :rename(id, name) => roster.rename(id, names[name])
    :remove(id) => roster = roster.without([id])
  }
}

fn decide(roster: Roster, errand: Errand, fresh_id: u32) -> Change {
  match errand {
    :enroll(name) => Change.enroll(roster, fresh_id, names[name])
    :play(one, other, falls) => Change.credit(roster, drawn_round(one, other, falls))
    :link(id, rounds) =>
      Change.welcome(roster, Listener { id, name: "Ana", tally: falling(rounds) })
    :rename(id, name) => Change.rename(roster, id, names[name])
    :remove(id) => Change.remove(roster, id)
  }
}

// The saves of a tab that does these errands, and hears nothing from any other.
fn saves_for(tab: u32, errands: [Errand]) -> List<Save> {
  var saves = List<Save>(), roster = earlier_roster()
  for i, errand in errands {
    (before, fresh_id) = (copy roster, 1_000_000 * tab + u32(i))
    decided = decide(before, errand, fresh_id)
    make(edit roster, errand, fresh_id)
    expect decided.deeds.is_empty() == (roster == before)

    // The ids run backward, so only the steps can give the order.
    saves = without_ended_lives(saves + [Save("{tab} {999_999 - i}", saves, decided)])
    expect replay(earlier_roster(), saves) == roster
  }

  saves
}

// The left listener hears every pair go up, and the right one hears them go down.
fn credited(roster: Roster, ids: [u32]) -> Roster {
  finished = played_by(ids, (seat, _) => seat == 1)
  replay(roster, [Save("only", [], Change.credit(roster, finished))])
}

test "a round for two counts for both or for neither" {
  var roster = Roster()
  for id in 1..=3 { roster.enroll(u32(id), "Ana") }
  roster.welcome(Listener { id: 7, name: "Cy", is_guest: true })
  absent: u32 = each(7, 8)
  expect credited(roster, each([1, absent], [absent, 1])) == roster
  expect credited(roster, [3, 1]).listeners.map(it => (it.tally.rounds, it.tally.falls[0]))
    == [(1, 1), (0, 0), (1, 0), (0, 0)]
}

test "a round isn't added to answers that came by a link" {
  var roster = Roster()
  roster.welcome(Listener { id: 7, name: "Ana", tally: falling(1), is_guest: true })
  expect credited(roster, [7]).listeners.map(it => it.tally) == [falling(1)]
}

test "one tab's saves give just the roster that a plain model gives" (errands: [Errand; 12]) {
  saves = saves_for(1, errands)
  expect json.try_decode<List<Save>>(json.encode(saves)) == saves
}

test "two tabs' rounds all count once, unless either has removed the listener" (
  first: [Errand; 5],
  second: [Errand; 5],
) {
  (ones, others) = (saves_for(1, first), saves_for(2, second))
  merged = replay(earlier_roster(), ones + others)
  expect merged == replay(earlier_roster(), without_ended_lives(others + ones))
  apart = replay(earlier_roster(), ones).listeners + replay(earlier_roster(), others).listeners
  for id in 0..2 {
    found = merged.locals().filter(it => it.id == id).map(it => it.tally)
    match apart.filter(it => it.id == id and not it.is_guest) {
      [one, other] => expect found == [one.tally.plus(other.tally)]
      else => expect found == []
    }
  }

  for friend in apart {
    if [first, second].any(errands => errands.any(it => it is :remove(id) and id == friend.id)) {
      continue
    }

    expect merged.listeners.count(
      it => it.id == friend.id and it.tally.rounds >= friend.tally.rounds
    ) == 1
  }

  expect merged.listeners.all(it => not merged.is_taken(it.name, owner: it.id))
}

test "a removal outlasts whatever another tab does before it hears" (
  id: Who,
  errands: [Errand; 5],
) {
  if errands.has(:remove(id)) { return }
  saves = saves_for(1, [:link(id, 1), :remove(id)]) + saves_for(2, errands)
  expect replay(earlier_roster(), saves).listeners.all(it => it.id != id)
}

fn after_removing(id: u32, saves: [Save]) -> Roster {
  removal = Save("3", saves, Change.remove(replay(earlier_roster(), saves), id))
  replay(earlier_roster(), saves + [removal])
}

test "a removal leaves everyone else their place and their answers, whatever two tabs have done" (
  first: [Errand; 5],
  second: [Errand; 5],
) {
  saves = saves_for(1, first) + saves_for(2, second)
  everyone = replay(earlier_roster(), saves).listeners
  for gone in everyone {
    expect after_removing(gone.id, saves).listeners.map(it => (it.id, it.tally, it.is_guest))
      == everyone.filter(it => it.id != gone.id).map(it => (it.id, it.tally, it.is_guest))
  }
}

test "of two who took one name at once, the second loses their number if the first is removed" {
  saves = saves_for(1, [:enroll(3)]) + saves_for(2, [:enroll(3)])
  expect replay(earlier_roster(), saves).listeners[3..].map(it => it.name) == ["Ana 2", "Ana 2 2"]
  expect after_removing(1_000_000, saves).listeners[3..].map(it => (it.id, it.name))
    == [(2_000_000, "Ana 2")]
}
