// A circle travels in the fragment of a link, which a browser sends to no server.
import codec
import ./roster { Listener, Name }
import ./tally { Tally }

pub const prefix = "circle-"

// The counts come last, and each has as many digits as the number of rounds. So a link that's cut
// short lacks a count or a digit, and is refused.
pub fn write(listener: Listener) -> Text {
  rounds = "{listener.tally.rounds}"
  falls = listener.tally.falls.map(count => Int(count).zero_pad(rounds.size)).join("-")
  "{prefix}{codec.hex(listener.name)}-{listener.id}-{rounds}-{falls}"
}

pub fn read_guest(fragment: Str) -> Listener? {
  fields = (try fragment.strip_prefix(prefix)).split('-').list()
  [name_hex, _, rounds, .., last_count] = fields else return none
  if last_count.size != rounds.size { return none }
  name_bytes = try codec.from_hex(name_hex)

  var numbers = List<u32>()
  for field in fields[1..] { numbers.push(try u32.of(try field.parse_digits(10))) }

  Listener {
    id: numbers[0],
    name: try Name.of(try name_bytes.utf8()),
    tally: try Tally.from_counts(numbers[1], numbers[2..]),
    is_guest: true,
  }
}

test "a link reads back, but only whole" (id: u32, name: Name, rounds: u32, counts: [u32; 12]) {
  answers = Tally.from_counts(rounds, counts.map(it => min(it, rounds))) else panic("they fit")
  sent = Listener { id, name, tally: answers }
  whole = write(sent)
  expect read_guest(whole) == Listener { ..sent, is_guest: true }
  for size in 0..whole.size { expect read_guest(whole.first_bytes(size)) is none }
}

test "a link that's damaged or unbalanced is refused" {
  whole = "circle-416e61-7-1-1-1-1-1-1-1-0-0-0-0-0-0"
  expect read_guest(whole)?.name == "Ana"
  for size in 0..whole.size { expect read_guest(whole.first_bytes(size)) is none }
  for ending in ["2", "-0", "99999999999999999999"] { expect read_guest("{whole}{ending}") is none }
  expect read_guest(whole.replace("-1-0-", "-2-0-")) is none
  for name in ["", "20", "ff", "4"] { expect read_guest(whole.replace("416e61", name)) is none }
}

test "only the last count needs all of its digits" {
  guest = read_guest("circle-416e61-7-12-12-3-0-0-0-0-0-0-0-6-9-11")
  expect guest?.tally.falls == [12, 3, 0, 0, 0, 0, 0, 0, 0, 6, 9, 11]
}
