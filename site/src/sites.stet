// Finds the site that an address names, and the one to offer next.
import ./journal { Journal }
import ./rescue { LotNumber }
import ./site { Site }
import ./villa { rooms }

pub fn find(id: Str) -> Site? {
  if rescue.number_in(id) is some(number) { return rescue.site(number) }
  rooms.first_where(room => room.id == id).map(room => room.site())
}

pub fn is_id(id: Str) -> Bool {
  lot_with_id(id) is not none or rooms.any(room => room.id == id)
}

// An address can spell a lot's number in other ways, such as 007, but the journal can't.
fn lot_with_id(id: Str) -> LotNumber? {
  claim every number: LotNumber { (result == number) == (rescue.id_of(number) == id) }

  number = try rescue.number_in(id)
  if rescue.id_of(number) == id { number } else { none }
}

// The first room that hasn't been restored, if there is one.
pub fn next_room(journal: Journal) -> Text? {
  rooms.first_where(room => journal.entry(room.id).best == 0).map(room => room.id)
}

// An address that names no site leads to wherever the player has got to.
pub fn find_or_next(id: Str?, journal: Journal) -> Site {
  find(id else "") else find(next_room(journal) else rooms[0].id) else panic("every room is found")
}

// The rescue digs that have been begun, newest first.
pub fn begun_lots(journal: Journal) -> List<LotNumber> {
  claim every number: LotNumber { result.has(number) == is_begun(number, journal) }

  journal.entries.keys().filter_map(id => lot_with_id(id)).reversed()
}

// The lots that a new one is drawn from, while the site with the id `open` is being played.
pub fn new_lots(journal: Journal, open: Str) -> List<LotNumber> {
  claim every number in result { rescue.id_of(number) != open }
  claim every number: LotNumber {
    if rescue.id_of(number) != open and not is_begun(number, journal) {
      result.has(number) and result.all(other => not is_begun(other, journal))
    }
  }

  all: List<LotNumber> = List.filled_by(rescue.lot_count, i => i + 1)
  prove every number: LotNumber { all[number - 1] == number }
  others = all.filter(number => rescue.id_of(number) != open)
  untouched = others.filter(number => not is_begun(number, journal))
  if untouched.is_empty() { others } else { untouched }
}

fn is_begun(number: LotNumber, journal: Journal) -> Bool {
  journal.entries.has(rescue.id_of(number))
}
