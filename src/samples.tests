// Small stations and helpers that several modules' tests share.
import ./clock
import ./itinerary { Hold, Itinerary, moves }
import ./occupancy { Occupancy }
import ./station { Station }
import ./station_file
import ./timetable_file
import ./turn { Turn }

// Both platforms are reached over section X, and platform 2 has a slower way round by Y.
pub const small_layout = """
  margin 1m
  dwell 2m
  layover 30m
  lines Main Branch
  sections X Y Z
  platform 1 12 cars
  platform 2 8 cars
  siding S 8 cars
  path M1 between Main and 1 takes 1m via X
  path M2 between Main and 2 takes 1m via X
  path M2y between Main and 2 takes 2m via Y
  path B2 between Branch and 2 takes 1m via Y
  path 1S between 1 and S takes 1m via Z
  path 2S between 2 and S takes 1m via Z
  """

// The way from platform 1 to the siding runs through platform 2.
pub const through_layout = """
  margin 1m
  lines Main Branch
  sections In Out Single Yard
  platform 1 12 cars
  platform 2 8 cars
  siding S 8 cars
  path In1 from Main to 1 takes 60s via In
  path In2 from Main to 2 takes 60s via In
  path Out1 from 1 to Main takes 60s via Out
  path Out2 from 2 to Main takes 60s via Out
  path B2 between Branch and 2 takes 90s via Single
  path Y1 between 1 and S takes 2m via Yard 2
  """

// Only platform 1 takes 12 cars. The branch comes to platform 2, and the others reach the siding.
pub fn holiday_layout(platforms: Int) -> Text {
  var text = "margin 1m\nlines Main Branch\nsections In Out Single Yard\n"
  for p in 1..=platforms {
    text.add("platform {p} {if p == 1 { 12 } else { 8 }} cars\n")
  }

  text.add("siding S 12 cars\n")
  for p in 1..=platforms { text.add("path In{p} from Main to {p} takes 60s via In\n") }
  for p in 1..=platforms { text.add("path Out{p} from {p} to Main takes 60s via Out\n") }
  text.add("path B2 between Branch and 2 takes 60s via Single\n")
  for p in 1..=platforms {
    if p != 2 { text.add("path Y{p} between {p} and S takes 2m via Yard\n") }
  }

  text
}

pub const header = "train,event,time,line,cars,from,usual\n"
pub const fixed_header = "train,event,time,line,cars,from,usual,fixed\n"

pub fn small_station() -> Station { station_file.parse(small_layout) }

pub fn at(time: Str) -> Int { clock.parse_time(time) else panic("the test gives a time") }

// The small station, while others hold each (place, from, to).
pub fn holding(held: [(Text, Text, Text)]) -> Occupancy {
  station = small_station()
  var occupancy = Occupancy(station)
  for (name, from, to) in held {
    place = station.find(name) else panic("the test names a place")
    occupancy.book([Hold { place, from: at(from), to: at(to) }])
  }

  occupancy
}

pub fn turns_of(station: Station, rows: Str) -> List<Turn> {
  turn.group(timetable_file.parse("{header}{rows}", station))
}

// These rows have one more cell, which is `fixed`.
pub fn fixed_turns_of(station: Station, rows: Str) -> List<Turn> {
  turn.group(timetable_file.parse("{fixed_header}{rows}", station))
}

// Each move's path and start, such as "M1 08:59, M1 10:00".
pub fn describe(station: Station, itinerary: Itinerary?) -> Text {
  stops = itinerary else return "left out"
  described = moves(stops).map(move => {
    "{station.paths[move.path].name} {clock.format_time(move.start)}"
  })

  described.join(", ")
}
