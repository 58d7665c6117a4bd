import ./model
import ./planner
import ./worlds

test "the search decides whether turns can all fit, as the model does" (seed: u32) {
  world = worlds.draw(seed, 6, each(worlds.Style.all))
  plan = planner.make_plan(world.station, world.turns, 0)
  choices = world.turns.map(turn => model.options(world.station, turn))
  var group = List<Size>()
  for turn, options in choices {
    if not options.is_empty() { group.push(turn) }
  }

  match decide(plan.station, plan.entries, group) {
    :fits(_) => expect model.can_all_fit(group.map(turn => choices[turn]))
    :cannot_fit(dead_end) => {
      expect dead_end.depths.is_empty()
      expect not model.can_all_fit(dead_end.turns.map(turn => choices[turn]))
    }
    :gave_up => panic("a station this small is well within the search's limit")
  }
}
