// Plays a scenario on the old network and on each mix, and reports how they compare.
import ./compare { Breach, Difference }
import ./election { Decide }
import ./explain
import ./lineup { Mix }
import ./report
import ./scenario { Scenario }
import ./simulator { Simulators }
import ./trial { Outcome }

// It has passed if every network kept the rules, and none differed from the old one.
pub data Findings { text: Text, has_passed: Bool }

fn soundness(breach: Breach?) -> Text {
  if breach is some(found) { "{found}" } else { "a sound tree after every step" }
}

fn explained(found: Difference, olds: [Outcome], mix: Mix, outcomes: [Outcome]) -> Text {
  old_network = olds[found.step_at].network
  "The first differing port is {old_network.end(found.place)}, after step {found.step_at + 1}.\n"
    + explain.difference(old_network, mix.name, outcomes[found.step_at].network, found.place)
}

// Networks that keep the rules are proved to agree, whichever switches are new. With a mistake,
// nothing is known of the mixes that weren't played.
fn conclusion(has_mistake: Bool) -> Text {
  if not has_mistake {
    return "Old, mixed and new networks all settle on the same links.\n"
  }

  "The networks that were tried all settle on the same links.\n"
    + "The mistake may still show with other switches new, or on other cables.\n"
}

spec fn is_clean(olds: [Outcome], outcomes: [Outcome], has_mistake: Bool) -> Bool {
  compare.agree_throughout(olds, outcomes)
    and every outcome in outcomes { compare.keeps_the_rules(outcome, has_mistake) }
}

// `has_mistake` says that `decide` is meant to break the election's rules.
pub fn run(lesson: Scenario, mixes: [Mix], decide: Decide, has_mistake: Bool = false) -> Findings {
  claim every mix in mixes {
    any trial.play(_, replaced, _) returned _ { replaced == mix.replaced }
  }

  // The lesson is played on the old network, and then on the mixes in order.
  claim before trial.play(played, replaced, _) {
    turn = trial.play.calls.size
    played == lesson
      and if turn == 0 { replaced.is_empty() } else { mixes.get(turn - 1)?.replaced == replaced }
  }

  // Every network is turned on with the lesson's timers.
  claim before Simulators.power_on(_, timers) { timers == lesson.timers }

  // Each mix is compared with the old network, before the next is played.
  claim compare.first_difference.calls.size == mixes.size
  claim before compare.first_difference(old_play, play) {
    trial.play.calls.size == compare.first_difference.calls.size + 2
      and (last trial.play returned latest and play == latest)
      and any trial.play(_, replaced, _) returned first {
        replaced.is_empty() and old_play == first
      }
  }

  // It passes just when every play kept the rules, and no port differs from the old network's.
  claim any trial.play(_, replaced, _) returned old_play {
    replaced.is_empty()
      and result.has_passed
        == (is_clean(old_play, old_play, false)
          and every trial.play(_, _, _) returned play { is_clean(old_play, play, has_mistake) })
  }

  // If a mix differs, one port is explained. It's the first difference of the first such mix, and
  // both networks are shown as they stood at that step.
  claim explain.difference.calls.size
    == if compare.first_difference returned some(_) { 1 } else { 0 }
  claim before compare.first_difference(_, _) {
    if compare.first_difference returned some(_) { explain.difference called }
  }

  claim before explain.difference(old_network, name, other, place) {
    last compare.first_difference(old_play, play) returned some(found)
      and mixes.get(compare.first_difference.calls.size - 1)?.name == name
      and place == found.place
      and old_network == old_play[found.step_at].network
      and other == play[found.step_at].network
  }

  olds = trial.play(lesson, [], decide)
  old_breach = compare.first_breach(olds)
  var text = "{report.story(lesson, olds)}\nWith all old: {soundness(old_breach)}\n"
  var has_passed = old_breach is none, explanation: Text? = none

  for at, mix in mixes {
    invariant trial.play.calls.size == at + 1 and compare.first_difference.calls.size == at
    invariant explain.difference.calls.size == if explanation is none { 0 } else { 1 }
    invariant (explanation is not none) == (compare.first_difference returned some(_))

    outcomes = trial.play(lesson, mix.replaced, decide)
    breach = compare.first_breach(outcomes, has_mistake)
    difference = compare.first_difference(olds, outcomes)
    likeness = if difference is some(found) {
      "port {olds[found.step_at].network.end(found.place)} differs at step {found.step_at + 1}"
    } else {
      "the same ports as the old"
    }

    text.add("With {mix.name}: {likeness}; {soundness(breach)}\n")
    if breach is not none or difference is not none { has_passed = false }
    if explanation is none and difference is some(found) {
      explanation = explained(found, olds, mix, outcomes)
    }
  }

  if explanation is some(first) { text.add("\n{first}") }
  if has_passed { text.add("\n{conclusion(has_mistake)}") }

  Findings { text, has_passed }
}
