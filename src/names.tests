test "a long name matches its own first 15 bytes, and no fewer" {
  critical: List<Text> = ["steering wheel left"]
  expect full_name("steering wheel ", critical) == "steering wheel left"
  expect full_name("steering wheel", critical) == "steering wheel"
}

test "names that are cut inside different letters are told apart" {
  critical: List<Text> = ["управление", "управлещ", "управле"]
  name = each(critical)
  expect full_name(kept_part(name), critical) == name
}

test "half of a letter doesn't match a long name that has U+FFFD in its place" {
  critical: List<Text> = ["управле\u{fffd}"]
  expect not critical.has(full_name(kept_part("управление"), critical))
}

test "half of a letter is shown as U+FFFD" {
  expect full_name(concat(["a", [0xc3]]), ["steer"]) == "a\u{fffd}"
}

test "a thread with any other name is called what Linux calls it" (kept: List<u8>) {
  expect full_name(kept, []) == kept.utf8_lossy()
}
