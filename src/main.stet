// platform-plan STATION TIMETABLE
import cli
import io
import system
import ./chart
import ./input { Mistake }
import ./planner { Effort }
import ./report
import ./station_file
import ./timetable { Train }
import ./turn

// The plan that's reported is for the station that was read. It has each train that was read just
// once, unchanged, and no others.
claim before report.format(plan, _) {
  any station_file.parse(_) returned station { plan.station == station }
    and any timetable.parse(_, _, _) returned trains {
      every train: Train {
        plan.entries.sum(entry => entry.turn.trains.count_of(train)) == Int(trains.has(train))
      }
    }
}

// Assigns a terminal's trains to platforms, paths and sidings.
data Options {
  station: cli.File,                        // the layout: platforms, sidings, paths and the margin
  timetable: cli.File,                      // a CSV file of arrivals and departures
  effort: Effort = planner.default_effort,  // how hard to search, from 0 for a first fit
  width: chart.Minutes = 60,                // the minutes on each page of the chart
  sections: Bool,                           // chart the approach sections too
}

Options is cli.Cli {
  station as "STATION", timetable as "TIMETABLE", effort as "--effort N", width as "--width MINUTES"
}

table Outcome   | exit_code: u8 {
  all_placed    | 0
  some_left_out | 1
  bad_input     | 2
  output_lost   | 3
}

data Failure { outcome: Outcome, message: Text }

fn load<T: Owned>(file: cli.File, parse: fn(Str) -> T fails Mistake) -> T {
  text = io.read_text(file.path()) catch e {
    fail Failure { outcome: :bad_input, message: "{e.unquoted()}" }
  }

  parse(text) catch mistake {
    position = if mistake.line is some(line) { "{file.text()}:{line}" } else { "{file.text()}" }
    fail Failure { outcome: :bad_input, message: "{position}: {mistake.message}" }
  }
}

fn run(options: Options) -> Outcome {
  // The report is all that is printed, and the exit code is 0 just if no train is left out.
  claim if succeeds {
    any report.format(plan, _) returned text {
      io.printed() == text.bytes
        and (result.exit_code == 0) == every entry in plan.entries { entry.stops is not none }
    }
  }

  station = load(options.station, text => station_file.parse(text))
  turns = load(options.timetable, text => turn.group(timetable.parse(text, station)))
  plan = planner.make_plan(station, turns, options.effort)
  output =
    report.format(plan, chart.Options { width: options.width, shows_sections: options.sections })
  io.with_stdout(print => print(output)) catch e {
    fail Failure { outcome: :output_lost, message: "the output is incomplete: {e.text()}" }
  }

  if plan.has_every_train() { :all_placed } else { :some_left_out }
}

fn main() -> u8 {
  claim every report.format(plan, _) returned _ {
    if result == 0 {
      every entry in plan.entries { entry.stops is not none }
    }
  }

  options = cli.read<Options>("platform-plan") catch e { return cli.report(e) }
  outcome = run(options) catch failure {
    message = system.unquoted_line(failure.message)
    return io.report(failure.outcome.exit_code, "platform-plan: {message}")
  }

  outcome.exit_code
}
