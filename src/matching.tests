// Each letter is a bed that's 10 thick, and a space leaves room for one.
fn log(letters: Str) -> List<Bed> {
  var beds = List<Bed>()
  for at, letter in letters.bytes {
    if letter != ' ' {
      beds.push(Bed { formation: Formation(Int(letter)), elevation: -10 * at })
    }
  }

  beds
}

fn matched(left: Str, right: Str) -> Text {
  match_beds(log(left), log(right))
    .map(m => "{m.left.first}-{m.left.last}={m.right.first}-{m.right.last}")
    .join(" ")
}

expect matched("abc", "abc") == "0-0=0-0 1-1=1-1 2-2=2-2"
expect matched("abc", "ac") == "0-0=0-0 2-2=1-1"
expect matched("ab", "cd") == ""
expect matched("ab", "") == ""

test "a lens is taken into the match around it" {
  expect matched("sadab", "sab") == "0-0=0-0 1-3=1-1 4-4=2-2"
  expect matched("a", "adada") == "0-0=0-4"
}

test "of two matches that would cross, the flatter wins" {
  expect matched("da", " ad") == "1-1=0-0"
  expect matched(" ad", "da") == "0-0=1-1"
}
