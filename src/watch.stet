// Plays a scenario again, and watches some of its steps second by second. It uses simulators of its
// own, so it can't affect the report.
import ./election { Decide, SwitchId }
import ./lineup { Mix }
import ./report
import ./scenario { Scenario, Step }
import ./simulator { Simulator, Simulators }
import ./spans { Second }
import ./timeline { Timeline }
import ./trial

// Lets some seconds pass after `from`. A snapshot costs far more than a second does, so the quiet
// ones get none.
fn watch_clock(
  edit simulator: Simulator,
  edit timeline: Timeline,
  from: Second,
  seconds: Size,
  decide: Decide,
) {
  var passed = 0
  while simulator.run_until(:visible_change, seconds - passed, decide) is some(more) {
    passed += more
    timeline.record(from + passed, :tick, simulator.snapshot())
  }
}

// Leaves the simulator just as trial.play_step would.
fn watch_step(edit simulator: Simulator, step: Step, decide: Decide) -> Timeline {
  var timeline = Timeline.new(simulator.snapshot()), now: Second = 0
  match step {
    :power_on => timeline.record(now, :power_on, timeline.start)
    :events(events) => for event in events {
      if event is :wait(seconds) {
        watch_clock(edit simulator, edit timeline, now, seconds, decide)
        now += seconds
      } else {
        frame = trial.play_event(edit simulator, event, decide)
        timeline.record(now, :event(event, frame), simulator.snapshot())
      }
    }
  }

  watch_clock(edit simulator, edit timeline, now, simulator.settling_limit(), decide)
  timeline
}

// A network, after the first `played` steps of a scenario.
type Playback { simulator: Simulator, played: Size = 0 }

fn Playback.new(lesson: Scenario, replaced: [SwitchId]) -> Playback {
  Playback { simulator: trial.power_on(lesson, replaced) }
}

// Plays on to the step at this position, and watches just that one. It can't go back.
fn Playback.watch(edit self, steps: [Step], at: Size, decide: Decide) -> Timeline {
  for step in steps[@played..at] { _ = trial.play_step(edit @simulator, step, decide) }
  @played = at + 1
  watch_step(edit @simulator, steps[at], decide)
}

// Returns the timelines of the steps with these numbers, which have to be in the lesson.
pub fn run(lesson: Scenario, mix: Mix, numbers: [Int], decide: Decide) -> Text {
  // The watched network has the lesson's timers, and so does the old one that it's compared with.
  claim before Simulators.power_on(_, timers) { timers == lesson.timers }

  if numbers.is_empty() { return "" }
  var text = "", playback = Playback.new(lesson, mix.replaced)
  var all_old: Playback? = if mix.replaced.is_empty() { none } else { Playback.new(lesson, []) }
  for number in Set.of(numbers).keys().sorted() {
    timeline = playback.watch(lesson.steps, number - 1, decide)
    text.add("\nStep {number} with {mix.name}, second by second:\n")
    text.add(report.second_by_second(timeline))
    if edit all_old is some(old_playback) {
      old_timeline = old_playback.watch(lesson.steps, number - 1, decide)
      text.add(report.difference_line(old_timeline, timeline))
    }
  }

  text
}
