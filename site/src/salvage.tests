import ./grid { Point }
import ./journal
import ./sample_digs { dig_at, doorstep_restored }
import ./symmetry { Pivot }

fn three_floors() -> Journal {
  var lot = dig_at("lot-9", [(0, 2)], [:repeat(-7, 4), :quarter_turn(Pivot { x: 41, y: 25 })])
  lot.had_hint = true

  var journal = Journal {}
  journal.record(doorstep_restored())
  journal.record(lot)
  journal.record(dig_at("pond", [(2, 1)], [:half_turn(Point { x: 9, y: 4 })]))
  journal
}

// Where a floor's id and entry are in the text.
fn span_of(id: Str, journal: Journal) -> (Int, Int) {
  own = "{json.quote(id)}:{json.encode(journal.entry(id))}"
  start = json.encode(journal).find_bytes(own) else panic("it's in the text")
  (start, start + own.size)
}

fn keeps_all_but(id: Str, journal: Journal, text: Str) -> Bool {
  found = read_journal(text) else return false
  journal.entries.all((other, entry) => other == id or found.entries.get(other) == entry)
}

test "a slip at any byte of one floor's entry costs the other floors nothing" {
  journal = three_floors()
  text = json.encode(journal)
  id = each("doorstep", "lot-9", "pond")
  slip = each("", "7", "x", " ", "é", `"`, `\`, `{`, `}`, "[", "]", ",", ":", `}}}`, "1e999")
  (start, end) = span_of(id, journal)
  for at in start..end {
    expect keeps_all_but(id, journal, text[..at] + slip + text[at..])
    expect keeps_all_but(id, journal, text[..at] + slip + text[at + 1..])
  }
}

test "any text in place of any part of an entry costs the other floors nothing" (
  floor: u8,
  from: u8,
  size: u8,
  junk: Text,
) {
  journal = three_floors()
  text = json.encode(journal)
  id = journal.entries.keys()[Int(floor) % 3]
  (start, end) = span_of(id, journal)
  at = start + Int(from) % (end - start)
  damaged = text[..at] + junk + text[min(at + size, end)..]

  // No reader could tell a whole entry that's given another floor's id from that floor's own.
  for other, _ in journal.entries {
    renamed = "{json.quote(other)}:{json.encode(journal.entry(id))}"
    if other != id and damaged.contains(renamed) { return }
  }

  expect keeps_all_but(id, journal, damaged)
}

test "a text that's cut off keeps just the entries that are whole" {
  journal = three_floors()
  text = json.encode(journal)
  for size in 0..text.size {
    whole = journal.entries.filter((id, _) => span_of(id, journal).1 <= size)
    expect (read_journal(text[..size]) else Journal {}).entries == whole
  }
}

test "a sound text is read whole, and isn't called damaged" {
  journal = each(three_floors(), Journal {})
  expect read_journal(json.encode(journal)) == journal
}

test "a damaged text is kept with what was rescued, in the order that it was saved" {
  (sound, damage) = each((`"entries"`, `"entrees"`), (`true`, `tru`), (`"best":0`, `"best":7`))
  text = json.pretty(json.encode(three_floors())).replace(sound.replace(":", ": "), damage)
  found = read_journal(text) else panic("something is always read")
  expect found.damaged_text == text
  expect found.entries.keys().join(" ") == match sound {
    `"entries"` => "doorstep lot-9 pond"
    `true` => "doorstep pond"
    else => "doorstep"
  }
}

test "a floor keeps its stars if another's id is turned into its own" {
  (from, to) = each((`"doorstep"`, `"pond"`), (`"pond"`, `"doorstep"`))
  found = read_journal(json.encode(three_floors()).replace(from, to)) else Journal {}
  expect found.entries.values().map(entry => entry.best) == [3, 0]
    and found.damaged_text is not none
}

test "another floor's id in the middle of a damaged entry isn't taken for that floor's entry" {
  journal = three_floors()
  text = json.encode(journal).replace(`"had_hint":true`, `"pond":{"x":1},"had_hint":tru`)
  expect keeps_all_but("lot-9", journal, text)
}
