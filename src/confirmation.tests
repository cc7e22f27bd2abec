import bytes
import ./samples { at, usual }

// One letter for each second: a fresh reading that shows it (y), one that doesn't (n), a restart
// (r) or nothing. Returns the time of the first confirming reading.
fn confirmed_after(seconds: Str) -> Moment? {
  var confirmation = Confirmation.new()
  for index, letter in seconds.bytes {
    sighting = Sighting { at: at(index), qualified: 0s, is_in_gap: true }
    if letter is 'y' | 'n' { confirmation.note(sighting, letter == 'y', usual) }
    if letter == 'r' {
      confirmation =
        bytes.try_decode<Confirmation>(bytes.encode(confirmation)) else panic("it was just encoded")
    }
  }

  confirmation.confirmed?.at
}

test "it takes all of confirm_for, from the first reading to the last" {
  expect confirmed_after("n" + "y".repeat(10)) is none
  expect confirmed_after("n" + "y".repeat(11)) == at(1)
  expect confirmed_after("y....y....y") == at(0)
}

test "a reading that doesn't show it, a long silence or a restart begins the wait again" {
  upset = each("....n", ".....", "r")
  expect confirmed_after("yyyyy" + upset + "y".repeat(10)) is none
  expect confirmed_after("yyyyy" + upset + "y".repeat(11)) == at(5 + upset.size)
}

test "nothing changes what's confirmed" {
  expect confirmed_after("y".repeat(11) + each("n", "r", "......") + "y".repeat(11)) == at(0)
}
