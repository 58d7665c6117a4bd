// The part of the report about the trains that aren't in the plan.
import ./clock
import ./diagnosis { Diagnosis, NoRoom }
import ./plan { Plan }
import ./turn { Turn }

pub fn format(plan: Plan) -> Text {
  spans = diagnosis.spans_of(plan)
  var paragraphs = List<Text>()
  for index, entry in plan.entries {
    if entry.stops is none {
      reason = diagnosis.diagnose(plan, spans, index)
      paragraphs.push("{describe(entry.turn)}\n{explain(plan, reason)}")
    }
  }

  paragraphs.join("\n")
}

pub fn describe(turn: Turn) -> Text {
  times = "{clock.format_time(turn.first_time())}-{clock.format_time(turn.last_time())}"
  "{turn.title()} ({times}{if turn.has_regular_train() { ", regular" } else { "" }})"
}

fn explain(plan: Plan, reason: Diagnosis) -> Text {
  match reason {
    :too_long(cars) => "  No platform is long enough for {cars.with_noun("car", "cars")}.\n"
    :no_path(train, cars) => {
      line = plan.station.places[train.line].name
      direction = if train.event is :arrive { "from {line} to" } else { "to {line} from" }
      "  {train.name} has no path {direction} a platform for {cars.with_noun("car", "cars")}.\n"
    }
    :fixed_too_short(train, platform, cars) => {
      "  {train.name} is fixed to platform {plan.station.places[platform].name},"
        + " which is too short for {cars.with_noun("car", "cars")}.\n"
    }
    :fixed_no_path(train, platform) => {
      direction = if train.event is :arrive { "from" } else { "to" }
      "  {train.name} is fixed to platform {plan.station.places[platform].name},"
        + " which has no path {direction} {plan.station.places[train.line].name}.\n"
    }
    :no_sequence => {
      "  Even in an empty station, its cars can't get from each of its trains to the next in time.\n"
    }
    :no_margin => "  Even in an empty station, its trains can't keep the margin from each other.\n"
    :no_room(no_room) => explain_no_room(plan, no_room)
  }
}

fn explain_no_room(plan: Plan, no_room: NoRoom) -> Text {
  conflict = match no_room.conflict {
    :crowd(crowd) => {
      tracks = crowd.tracks.map(track => plan.station.places[track].name).join(", ")
      "  These can't all fit. At {clock.format_time(crowd.moment)} they need {crowd.turns.size}"
        + " tracks, with the margin, and can only use {crowd.tracks.size} ({tracks}):\n"
        + list_turns(plan, crowd.turns)
    }
    :clash(turns) => {
      "  These can't all fit, whichever platforms, paths and sidings they take:\n"
        + list_turns(plan, turns)
    }
    :not_found =>
      "  No room was found, though there may be some. A higher --effort searches longer.\n"
  }

  "{conflict}  It would fit into this plan without:\n{list_turns(plan, no_room.blockers)}"
}

fn list_turns(plan: Plan, turns: [Size]) -> Text {
  turns.map(turn => "    {describe(plan.entries[turn].turn)}\n").join("")
}
