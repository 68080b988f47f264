// Linux cuts a thread's name short, even inside a letter, while a script gives it in full.

const max_name_bytes = 15

// What Linux keeps of a name.
pub fn kept_part(name: Str) -> [u8] { name.bytes.first_items(max_name_bytes) }

// What to call a thread that Linux calls `kept`. From here on, names are compared as text.
pub fn full_name(kept: [u8], critical_names: [Text]) -> Text {
  // A thread that has a critical name is always given one, and it's one that it may have had.
  claim if any name in critical_names { name.bytes.first_items(15) == kept } {
    critical_names.has(result) and result.bytes.first_items(15) == kept
  }

  critical_names.first_where(name => kept_part(name) == kept) else other_name(kept, critical_names)
}

// What to call a thread whose kept bytes aren't those of any critical name.
//
// Half a letter is shown as U+FFFD, which takes three bytes. So "управление", which Linux cuts
// inside its "н", is shown as "управле" and U+FFFD. A script could give just that as a critical
// name, and this thread would then be taken for it, though their first 15 bytes differ. A space at
// the end keeps them apart, because a script's lines are trimmed and so its names never have one.
fn other_name(kept: [u8], critical_names: [Text]) -> Text {
  shown = kept.utf8_lossy()
  looks_critical = shown.size > max_name_bytes and critical_names.has(shown)
  if looks_critical { "{shown} " } else { shown }
}
