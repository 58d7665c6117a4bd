// All that the command prints.
import ./chart
import ./cost { Cost }
import ./left_out
import ./listing
import ./offer
import ./plan { Plan }

// `amended` is the plan with its offers added, if they were asked for.
pub fn format(plan: Plan, chart_options: chart.Options, amended: Plan? = none) -> Text {
  var sections: List<Text> = [
    "OCCUPATION\n{chart.format(plan, chart_options)}",
    "PLAN\n{listing.format(plan)}",
  ]
  if not plan.has_every_train() { sections.push("LEFT OUT\n{left_out.format(plan)}") }
  if amended is some(with_offers) and not plan.has_every_train() {
    sections.push("OFFERS\n{offers(plan, with_offers)}")
    sections.push(summary(plan) + count_offers(plan, with_offers))
  } else {
    sections.push(summary(plan))
  }

  sections.join("\n")
}

fn offers(plan: Plan, amended: Plan) -> Text {
  paragraphs = offer.queue(plan).map(index => {
    published = plan.entries[index].turn
    answer = if amended.entries[index].stops is not none {
      listing.format_offer(plan, amended, index)
    } else if published.trains.any(train => train.may_move()) {
      "No times within the limits fit this plan and the offers above."
    } else {
      "None of its trains may be moved."
    }

    "{left_out.describe(published)}\n{answer.lines().map(line => "  {line}\n").join("")}"
  })

  paragraphs.join("\n")
}

fn count_offers(plan: Plan, amended: Plan) -> Text {
  waiting = offer.queue(plan)
  offered = waiting.count(index => amended.entries[index].stops is not none)
  "Left-out turns with an offer: {offered} of {waiting.size}\n"
}

fn summary(plan: Plan) -> Text {
  var trains = 0, placed = 0, total = Cost {}
  for entry in plan.entries {
    trains += entry.turn.trains.size
    stops = entry.stops else continue
    placed += stops.size
    total = total.plus(cost.of_stops(plan.station, entry.turn, stops))
  }

  """
    Placed {placed} of {trains} trains.
    Moved from their usual platforms: {total.moved}
    Trips to a siding: {total.trips}
    Long layovers at a platform: {total.long_waits}

    """
}
