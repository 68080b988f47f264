// Linux cuts a thread's name short, even inside a letter, while a script gives it in full.

const max_name_bytes = 15

// What Linux keeps of a name.
pub fn kept_part(name: Str) -> [u8] { name.bytes.first_items(max_name_bytes) }

// What to call a thread that Linux calls `kept`. From here on, names are compared as text.
pub fn full_name(kept: [u8], critical_names: [Text]) -> Text {
  // A thread that has a critical name is always given one, and it's one that it may have had.
  claim if any name in critical_names { name.bytes.first_items(15) == kept } {
    critical_names.has(result) and result.bytes.first_items(15) == kept
  }

  if critical_names.first_where(name => kept_part(name) == kept) is some(name) { return name }

  // Half a letter is shown as U+FFFD, which mustn't spell a long name that didn't match. No name in
  // a script ends with a space.
  shown = kept.utf8_lossy()
  if shown.size > max_name_bytes and critical_names.has(shown) { "{shown} " } else { shown }
}
