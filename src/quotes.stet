// Catches a stray quote in the timetable. A hand-typed ditto mark opens a quoted cell, which takes
// in all that comes before the next one, so a train could vanish into another row.
import ./clock
import ./input { Mistake }
import ./timetable { Event }

// How many trains each kind of CSV record should hold.
pub table Record | own_trains: Int {
  header         | 0
  row            | 1
}

// Refuses a record that looks as if it has taken in another row, of this many columns.
pub fn check(record: Record, cells: [Text], width: Int, line_number: Int) {
  if has_swallowed_row(record, cells, width) {
    message = "a cell runs on over what looks like another row: look for a stray quote (\")"
    fail Mistake { line_number, message }
  }
}

fn has_swallowed_row(record: Record, cells: [Text], width: Int) -> Bool {
  commas_in_row = width - 1
  broken = cells.filter(cell => cell.has('\n') or cell.has('\r'))
  if broken.is_empty() { return false }
  if broken.any(cell => cell.count(",") >= commas_in_row) { return true }

  // Ditto marks in several columns share the lost row's commas among several cells, so this looks
  // for its train instead. A row's notes may quote another train, if they have too few commas.
  if record is :row and cells.sum(cell => cell.count(",")) < commas_in_row { return false }
  trains_typed(cells) > record.own_trains
}

// How many trains' events and times the cells have, if they're read without regard to quotes.
fn trains_typed(cells: [Text]) -> Int {
  typed = cells.join(",").replace("\n", ",")
  words = typed.split(',').map(word => input.normalize(word).lower_ascii())
  events = words.count(word => Event.from_name(word) is not none)
  times = words.count(word => clock.parse_time(word) is not none)
  min(events, times)
}
