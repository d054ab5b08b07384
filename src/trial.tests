import ./drawn_events { DrawnEvent, step_text }
import ./helpers { DrawnCable, SmallId, drawn_wiring, scenario_text }
import ./model

test "each step of a scenario ends as the model does, with the cuts and repairs so far" (
  first: DrawnCable,
  others: List<DrawnCable>,
  replaced: List<SmallId>,
  steps: List<List<DrawnEvent>>,
) {
  wiring = drawn_wiring([first] + others)
  var input = scenario_text(wiring), cut = Set<Int>()
  var expected: List<List<Text>> = [model.expected(wiring, cut)]

  for events in steps.filter(events => not events.is_empty()) {
    input.add(step_text(events, wiring))
    for event in events { event.note_cuts(wiring, edit cut) }
    expected.push(model.expected(wiring, cut))
  }

  outcomes = play(scenario.parse(input), replaced.map(id => id), election.elect)
  expect outcomes.map(outcome => model.observed(outcome.network)) == expected
}

test "every replaced switch decides for itself, and no other does" (replaced: List<SmallId>) {
  var askers = Set<Int>()
  _ = play(scenario.parse("switch 1 2 3 4 5 6 7"), replaced.map(id => id), (id, ports) => {
    askers.add(id)
    election.elect(id, ports)
  })

  for id in 1..=7 { expect askers.has(id) == replaced.has(id) }
}
