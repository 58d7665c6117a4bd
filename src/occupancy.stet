// Which turn holds each section when, arranged for the planner's questions.
import ./itinerary { Hold, Move }
import ./station { PlaceId, Station }

// A hold with the margin added to its end, so that two of them conflict only if they overlap.
data Booking { from: Int, until: Int, turn: Size }

// Each place's bookings are in order of their starts, and so of their ends too: those of different
// turns don't overlap, and one turn's follow its moves.
pub type Occupancy { margin: Int, bookings: SideTable<PlaceId, List<Booking>> }

pub fn Occupancy.new(station: Station) -> Occupancy {
  Occupancy {
    margin: station.margin,
    bookings: SideTable<PlaceId, List<Booking>>.filled(station.places, []),
  }
}

// The holds have to be free.
pub fn Occupancy.book(edit self, turn: Size, holds: [Hold]) {
  for hold in holds { @insert(hold.place, @booking(turn, hold)) }
}

pub fn Occupancy.release(edit self, turn: Size, holds: [Hold]) {
  for hold in holds {
    booking = @booking(turn, hold)
    edit bookings = @bookings[hold.place]
    at = position(bookings, booking)
    if bookings[at] != booking { panic("only what was booked is released") }
    _ = bookings.remove(at)
  }
}

fn Occupancy.booking(self, turn: Size, hold: Hold) -> Booking {
  Booking { from: hold.from, until: hold.to + @margin, turn }
}

fn Occupancy.insert(edit self, place: PlaceId, booking: Booking) {
  edit bookings = @bookings[place]
  bookings.insert(position(bookings, booking), booking)
}

fn position(bookings: [Booking], booking: Booking) -> Size {
  bookings.partition_point(other => (other.from, other.until) < (booking.from, booking.until))
}

// The bookings that stop anyone else from holding the place from `from` to `to`.
fn Occupancy.conflicts(self, place: PlaceId, from: Int, to: Int) -> [Booking] {
  first = @bookings[place].partition_point(booking => booking.until <= from)
  later = @bookings[place][first..]
  later[..later.find_where(booking => booking.from >= to + @margin) else later.size]
}

pub fn Occupancy.is_free(self, place: PlaceId, from: Int, to: Int) -> Bool {
  @conflicts(place, from, to).is_empty()
}

pub fn Occupancy.is_clear(self, station: Station, move: Move) -> Bool {
  station.paths[move.path].via.all(section => @is_free(section, move.start, move.end))
}
