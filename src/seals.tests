import ./harbour

expect [" ", "-", "", " .-"].all(blank => Label.of(blank) is none)
expect Label.of("é".repeat(100)) is not none and Label.of("a".repeat(101)) is none

test "only the case of A to Z, spaces, dots and hyphens don't matter in a name" {
  names: List<Text> = ["aft 1", "A.F.T-1", "aft_1", "aft\t1", "é", "É"]
  lockers = follow(names.map(locker => Event { id: 1, locker, new_seal: none, breach: false }))
  expect lockers.values().map(found => found.locker) == ["aft 1", "aft_1", "é", "É"]
}

test "of all characters, just the listed ones are dropped, and just a to z are changed" {
  set_time_limit(2m)
  var dropped = List<Text>(), changed = ""
  for code in u32(0)..=0x10ffff {
    text = "{Char.of(code) else continue}"
    spelled = spelling(text)
    if spelled.is_empty() { dropped.push(text) } else if spelled != text { changed += spelled }
  }

  expect dropped == harbour.ignored_chars().sorted() and changed == "ABCDEFGHIJKLMNOPQRSTUVWXYZ"
}
