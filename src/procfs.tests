// From Linux, with different numbers in the fields beside those that are wanted.
const after_state =
  "1986 1986 1521 0 -1 4194304 100 7 3 9 0 0 0 0 20 0 1 0 3558 3133440 382 18446744073709551615 0\n"

test "a stat file gives the thread's own faults, and not its children's" {
  expect parse_stat("1993 (steering) R {after_state}") == Reading {
    id: ThreadId { tid: 1993, started: 3558 },
    name: "steering",
    faults: Faults { minor: 100, major: 3 },
  }
}

test "a thread's name can't pass for other fields" {
  name = each("", "a b", "a) Z 1 (2", ")", " (", "two\nlines")
  reading = parse_stat("7 ({name}) S {after_state}")
  expect reading.name == name and reading.faults.minor == 100 and not reading.has_exited
}

test "a name that Linux cut in the middle of a character is still read" {
  expect parse_stat(concat(["7 (a", [0xc3], ") S {after_state}"])).name == "a\u{fffd}"
}

test "a zombie or a dead thread has exited, and a stopped one hasn't" {
  state = each("R", "S", "D", "T", "t", "Z", "X")
  expect parse_stat("7 (a) {state} {after_state}").has_exited == (state == "Z" or state == "X")
}

test "a damaged stat file is refused" {
  stat = each(
    "",
    "7 (a",
    "7 (a) S 1 2 3",
    "x (a) S {after_state}",
    "7 (a) S {after_state.replace("100", "-1")}",
  )
  expect parse_stat(stat) fails Malformed {}
}

test "no bytes make the stat parser panic" (stat: List<u8>) {
  _ = parse_stat(stat) catch _ { return }
}
