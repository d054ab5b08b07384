import ./helpers { DrawnCable, SmallId, drawn_wiring }
import ./model

// A cable is chosen by a u8, and named by either end.
type DrawnEvent = cut(u8, Bool) | repair(u8, Bool) | restart(SmallId) | wait(u8)

test "each step of a scenario ends as the model does, with the cuts and repairs so far" (
  first: DrawnCable,
  others: List<DrawnCable>,
  replaced: List<SmallId>,
  steps: List<List<DrawnEvent>>,
) {
  wiring = drawn_wiring([first] + others)
  var lines: List<Text> = ["switch 1 2 3 4 5 6 7"], cut = Set<Int>()
  lines.append(wiring.cables.map(one => "cable {one.a} {one.b} cost {one.cost}"))
  var expected: List<List<Text>> = [model.expected(wiring, cut)]

  for events in steps.filter(events => not events.is_empty()) {
    var words = List<Text>()
    for event in events {
      match event {
        :cut(choice, is_a) | :repair(choice, is_a) => {
          at = Int(choice) % wiring.cables.size
          end = if is_a { wiring.cables[at].a } else { wiring.cables[at].b }
          words.push(if event is :cut(_, _) { "cut {end}" } else { "repair {end}" })
          if event is :cut(_, _) { cut.add(at) } else { cut.retain(other => other != at) }
        }
        :restart(id) => words.push("restart {id}")
        :wait(seconds) => words.push("wait {seconds}")
      }
    }

    lines.push(words.join(", "))
    expected.push(model.expected(wiring, cut))
  }

  outcomes = play(scenario.parse(lines.join("\n")), replaced.map(id => id), election.elect)
  expect outcomes.map(outcome => model.observed(outcome.network)) == expected
}

test "every replaced switch decides for itself, and no other does" (replaced: List<SmallId>) {
  var askers = Set<Int>()
  _ = play(scenario.parse("switch 1 2 3 4 5 6 7"), replaced.map(id => id), (id, ports) => {
    askers.add(id)
    election.elect(id, ports)
  })

  for id in 1..=7 { expect askers.has(id) == replaced.has(id) }
}
