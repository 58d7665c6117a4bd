// When each section is held, arranged for the planner's questions.
import ./itinerary { Hold, Move }
import ./station { PathId, PlaceId, Station }

// A hold with the margin added to its end, so that two of them conflict only if they overlap.
data Booking { from: Int, until: Int }

// Each place's bookings are in order of their starts, and so of their ends too: those of different
// turns don't overlap, and one turn's follow its moves.
pub type Occupancy { margin: Int, bookings: SideTable<PlaceId, List<Booking>> }

pub fn Occupancy.new(station: Station) -> Occupancy {
  Occupancy {
    margin: station.margin,
    bookings: SideTable<PlaceId, List<Booking>>.filled(station.places, []),
  }
}

// The holds have to be free.
pub fn Occupancy.book(edit self, holds: [Hold]) {
  for hold in holds { @insert(hold.place, @booking(hold)) }
}

pub fn Occupancy.release(edit self, holds: [Hold]) {
  for hold in holds {
    booking = @booking(hold)
    edit bookings = @bookings[hold.place]
    at = position(bookings, booking)
    if bookings[at] != booking { panic("only what was booked is released") }
    _ = bookings.remove(at)
  }
}

// Rules out every hold on the place that covers this moment. It's for an Occupancy that has nothing
// booked, since a bar within a booking would put their ends out of order.
pub fn Occupancy.bar(edit self, place: PlaceId, moment: Int) {
  @insert(place, Booking { from: moment, until: moment + 1 })
}

fn Occupancy.booking(self, hold: Hold) -> Booking {
  Booking { from: hold.from, until: hold.to + @margin }
}

fn Occupancy.insert(edit self, place: PlaceId, booking: Booking) {
  edit bookings = @bookings[place]
  bookings.insert(position(bookings, booking), booking)
}

fn position(bookings: [Booking], booking: Booking) -> Size {
  bookings.partition_point(other => (other.from, other.until) < (booking.from, booking.until))
}

// The bookings that stop anyone else from holding the place from `from` to `to`.
fn Occupancy.conflicts(self, place: PlaceId, from: Int, to: Int) -> [Booking] {
  first = @bookings[place].partition_point(booking => booking.until <= from)
  later = @bookings[place][first..]
  later[..later.find_where(booking => booking.from >= to + @margin) else later.size]
}

pub fn Occupancy.is_free(self, place: PlaceId, from: Int, to: Int) -> Bool {
  @conflicts(place, from, to).is_empty()
}

// A booking that's in the way of this move.
fn Occupancy.obstacle(self, station: Station, move: Move) -> Booking? {
  for section in station.paths[move.path].via {
    if @conflicts(section, move.start, move.end).first() is some(booking) { return booking }
  }

  none
}

pub fn Occupancy.is_clear(self, station: Station, move: Move) -> Bool {
  @obstacle(station, move) is none
}

pub data Span { from: Int, to: Int }

pub fn Span.overlaps(self, other: Span) -> Bool { @from < other.to and other.from < @to }

// The first clear move along the path that starts and ends within the span.
pub fn Occupancy.earliest_move(self, station: Station, path: PathId, span: Span) -> Move? {
  takes = station.paths[path].takes
  var start = span.from
  while start + takes <= span.to {
    move = Move { path, start, end: start + takes }
    booking = @obstacle(station, move) else return move
    start = booking.until
  }

  none
}

pub fn Occupancy.latest_move(self, station: Station, path: PathId, span: Span) -> Move? {
  takes = station.paths[path].takes
  var end = span.to
  while end - takes >= span.from {
    move = Move { path, start: end - takes, end }
    booking = @obstacle(station, move) else return move
    end = booking.from - @margin
  }

  none
}

// The parts of the span for which the place could be held.
pub fn Occupancy.free_spans(self, place: PlaceId, span: Span) -> List<Span> {
  var spans = List<Span>(), from = span.from
  for booking in @conflicts(place, span.from, span.to) {
    to = booking.from - @margin
    if from < to { spans.push(Span { from, to }) }
    from = booking.until
  }

  if from < span.to { spans.push(Span { from, to: span.to }) }
  spans
}
