// Reads the journal's saved text, and rescues the floors that any damage to it has spared.
import json
import ./journal { Entry, Journal }
import ./sites

pub fn read_journal(text: Str) -> Journal? {
  whole = json.try_decode<Journal>(text)
  if whole is some(journal) and not journal.entries.is_empty() { return journal }

  // A text also reads as an empty journal if the damage is to the word "entries".
  entries = sound_entries(text)
  if whole is not none and entries.is_empty() { return whole }
  Journal { entries, damaged_text: text }
}

// A damaged text stands until it's been set aside. The slot then sees a change, and so saves.
pub fn write_journal(journal: Journal) -> Text { journal.damaged_text else json.encode(journal) }

// Damage may have upset the quotes or the braces, and so all the JSON that follows it. So each
// entry is found by its floor's id, and read by itself.
fn sound_entries(text: Str) -> Map<Text, Entry> {
  var sections = List<(Text, Text)>()
  for piece in text.split('"') {
    if sites.is_id(piece) {
      sections.push((piece, ""))
    } else if not sections.is_empty() {
      sections[sections.size - 1].1.add("\"{piece}")
    }
  }

  var entries = Map<Text, Entry>()
  for (id, rest) in sections {
    entry = entry_after_id(rest) else continue

    // Damage may spell a floor's id, and then there's no telling which entry is that floor's own.
    if entries.get(id) is some(earlier) and progress(earlier) >= progress(entry) { continue }
    entries[id] = entry
  }

  entries
}

fn progress(entry: Entry) -> (Int, Int, Bool) {
  (entry.best, entry.lifted.size + entry.marks.size, entry.had_hint)
}

// `text` starts at the quote that closes the id. No string in an entry has a brace in it.
fn entry_after_id(text: Str) -> Entry? {
  value = try (try text.strip_prefix(`"`)).trim().strip_prefix(":")
  var depth = 0
  for at, byte in value.bytes {
    if byte == '{' { depth += 1 }
    if byte == '}' {
      depth -= 1
      if depth == 0 { return json.try_decode<Entry>(value.first_bytes(at + 1)) }
    }
  }

  none
}
