// platform-plan STATION TIMETABLE
import cli
import io
import system
import ./chart
import ./input { Mistake }
import ./offer
import ./planner { Effort }
import ./report
import ./rules { only_adds_offers }
import ./station_file
import ./timetable { Train }
import ./timetable_file
import ./turn

// The plan that's reported is for the station that was read. It has each train that was read just
// once, unchanged, and no others.
claim before report.format(plan, _, _) {
  any station_file.parse(_) returned station { plan.station == station }
    and any timetable_file.parse(_, _, _) returned trains {
      every train: Train {
        plan.entries.sum(entry => entry.turn.trains.count_of(train)) == Int(trains.has(train))
      }
    }
}

// Assigns a terminal's trains to platforms, paths and sidings.
data Options {
  station: cli.File,                        // the layout: platforms, sidings, paths and the margin
  timetable: cli.File,                      // a CSV file of arrivals and departures
  effort: Effort = planner.default_effort,  // how hard to search, from 0 for a first fit
  width: chart.Minutes = 60,                // the minutes on each page of the chart
  sections: Bool,                           // chart the approach sections too
  offer: offer.Minutes?,                    // offer times this near for the turns that are left out
}

Options is cli.Cli {
  station as "STATION",
  timetable as "TIMETABLE",
  effort as "--effort N",
  width as "--width MINUTES",
  offer as "--offer MINUTES"
}

table Outcome   | exit_code: u8 {
  all_placed    | 0
  some_left_out | 1
  bad_input     | 2
  output_lost   | 3
}

data Failure { outcome: Outcome, message: Text }

fn load<T: Owned>(file: cli.File, parse: fn(Str) -> T fails Mistake) -> T {
  text = io.read_text(file.path()) catch e {
    fail Failure { outcome: :bad_input, message: "{e.unquoted()}" }
  }

  parse(text) catch mistake {
    position = if mistake.line_number is some(number) {
      "{file.text()}:{number}"
    } else {
      "{file.text()}"
    }

    fail Failure { outcome: :bad_input, message: "{position}: {mistake.message}" }
  }
}

fn run(options: Options) -> Outcome {
  // The report is all that is printed, and the exit code is 0 just if no train is left out.
  claim if succeeds {
    any report.format(plan, _, _) returned text {
      io.printed() == text.bytes
        and (result.exit_code == 0) == every entry in plan.entries { entry.stops is not none }
    }
  }

  // The offers that are reported are for this plan, and within the minutes that were asked for.
  claim before report.format(plan, _, amended) {
    if amended is some(with_offers) {
      options.offer is some(max_shift) and only_adds_offers(plan, with_offers, max_shift)
    }
  }

  station = load(options.station, text => station_file.parse(text))
  turns = load(options.timetable, text => {
    turn.group(timetable_file.parse(text, station, reads_leeway: options.offer is not none))
  })

  plan = planner.make_plan(station, turns, options.effort)
  amended = options.offer.map(max_shift => offer.add_to(plan, max_shift))
  chart_options = chart.Options { width: options.width, shows_sections: options.sections }
  output = report.format(plan, chart_options, amended)
  io.with_stdout(print => print(output)) catch e {
    fail Failure { outcome: :output_lost, message: "the output is incomplete: {e.text()}" }
  }

  if plan.has_every_train() { :all_placed } else { :some_left_out }
}

fn main() -> u8 {
  claim every report.format(plan, _, _) returned _ {
    if result == 0 {
      every entry in plan.entries { entry.stops is not none }
    }
  }

  options = cli.read<Options>("platform-plan") catch e { return cli.report(e) }
  outcome = run(options) catch failure {
    message = system.unquoted_line(failure.message)
    return io.report(failure.outcome.exit_code, "platform-plan: {message}")
  }

  outcome.exit_code
}
