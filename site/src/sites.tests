import codec
import sha256
import ./grid { Slab }
import ./journal { Entry }

// Shared addresses and saved digs name a site by its id alone, so each id has to go on leading to
// the site that it led to in the first release. If one of these tests fails, undo the change, or
// give the new sites new ids. Don't record new fingerprints.
const released: [u8] = embed "golden/sites.txt"

// All that a saved dig depends on. A site's name and story may be reworded.
fn terms(id: Str) -> Text {
  site = find(id) else panic("{id} is a site")
  grid = site.floor.grid
  var text = "{site.id} {grid.columns}x{grid.rows} permit {site.permit} par {site.par} "
  text.add("open {places(site.opened)} cars {places(site.cars.map(car => car.front))} ")
  for cell in grid.cells() { text.push_char(site.floor.tiles[cell].letter) }
  text
}

fn places(slabs: [Slab]) -> Text { slabs.map(slab => "{slab.column},{slab.row}").join(" ") }

// A line of the golden file, for a run of sites.
fn fingerprint(ids: [Text]) -> Text {
  digest = sha256.sha256(ids.map(id => terms(id)).join("\n"))
  "{ids[0]} {codec.hex(digest[..8])}"
}

fn released_line(index: Int) -> Text { released.utf8_lossy().lines()[index] }

fn hundred_lots(from: Int) -> List<Text> {
  List.filled_by(min(100, 10_000 - from), i => "lot-{from + i}")
}

test "each room's address leads to the floor that was released" {
  line = released_line(each(0..10))
  expect fingerprint([line.cut(' ').0]) == line
}

test "each of the 9,999 lots' addresses leads to the floor that was released" {
  set_time_limit(5m)
  hundreds = each(0..100)
  expect fingerprint(hundred_lots(100 * hundreds + 1)) == released_line(10 + hundreds)
}

expect find("lot-0") is none and find("lot-10000") is none and find("cellar") is none

fn journal_of(ids: [Text]) -> Journal { Journal { entries: Map.of(ids, id => (id, Entry {})) } }

expect begun_lots(journal_of(["lot-7", "atrium", "lot-007", "lot-12", "lot-3"])) == [3, 12, 7]

test "once every lot has been begun, a new one is any but the one that's open" {
  everything = journal_of(List.filled_by(9_999, i => "lot-{i + 1}"))
  expect new_lots(everything, "lot-5").size == 9_998 and new_lots(everything, "pond").size == 9_999
}
