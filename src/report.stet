// All that the command prints.
import ./chart
import ./cost { Cost }
import ./left_out
import ./listing
import ./plan { Plan }

pub fn format(plan: Plan, chart_options: chart.Options) -> Text {
  var sections: List<Text> = [
    "OCCUPATION\n{chart.format(plan, chart_options)}",
    "PLAN\n{listing.format(plan)}",
  ]
  if not plan.has_every_train() { sections.push("LEFT OUT\n{left_out.format(plan)}") }
  sections.push(summary(plan))
  sections.join("\n")
}

fn summary(plan: Plan) -> Text {
  var trains = 0, placed = 0, total = Cost {}
  for entry in plan.entries {
    trains += entry.turn.trains.size
    stops = entry.stops else continue
    placed += stops.size
    total = total.plus(cost.of_stops(plan.station, entry.turn, stops))
  }

  """
    Placed {placed} of {trains} trains.
    Moved from their usual platforms: {total.moved}
    Trips to a siding: {total.trips}
    Long layovers at a platform: {total.long_waits}

    """
}
