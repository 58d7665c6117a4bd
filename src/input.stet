// What the station file and the timetable have in common.
import unicode

// A mistake in a file. One that's about the whole file has no line number.
pub data Mistake { line_number: Int?, message: Text }

const max_cars = 9999

pub type Cars = Int where 1 <= it <= max_cars

pub fn parse_cars(text: Str, line_number: Int) -> Cars {
  if text.parse_digits(10) is some(number) and Cars.of(number) is some(cars) { return cars }
  fail Mistake { line_number, message: "\"{text}\" isn't a number of cars from 1 to {max_cars}" }
}

// Japanese keyboards also type full-width letters, digits and spaces, which mean the same here.
pub fn normalize(text: Str) -> Text { unicode.nfkc(text).trim() }

// Names are printed as they are, so they can't hold anything that a terminal would act on.
pub fn check_name(name: Str, line_number: Int) {
  if name.is_empty() { fail Mistake { line_number, message: "a name is missing" } }
  if name.chars.any(c => c.is_unsafe_to_print()) {
    fail Mistake { line_number, message: "a name has a control character in it" }
  }
}
