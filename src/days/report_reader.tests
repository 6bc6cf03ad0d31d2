// Reads a printed report back.

// The entries under a title of the printed report, each as its lines joined by "|".
pub fn entries_under(title: Str, text: Str) -> List<Text> {
  var entries = List<Text>(), is_under = false
  for line in text.lines() {
    if not line.starts_with(" ") {
      is_under = line.starts_with("{title} (")
    } else if is_under and line.starts_with("    ") {
      entries[entries.size - 1] += "|{line.trim()}"
    } else if is_under {
      entries.push(line.trim())
    }
  }

  entries
}
