test "any number of friends can share any name" (name: Name) {
  var roster = Roster {}
  for id in 0..12 { roster.welcome(Listener { id: u32(id), name }) }
  expect Set.of(roster.listeners.map(it => it.name)).size == 12
}

test "the longest name makes room for its number" {
  var roster = Roster {}
  for id in 0..10 {
    roster.welcome(Listener { id: u32(id), name: "Bartholomew Fielding" })
  }

  expect roster.listeners[1].name == "Bartholomew Fieldi 2"
  expect roster.listeners[9].name == "Bartholomew Field 10"
}

test "a name that has room for its number is kept whole, in any script" {
  name: Name = each("Александра", "佐々木小次郎です", "Bartholomew Fieldé")
  var roster = Roster {}
  for id in 0..2 { roster.welcome(Listener { id: u32(id), name }) }
  expect roster.listeners[1].name == "{name} 2"
}
