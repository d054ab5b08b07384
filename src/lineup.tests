fn shown(ids: [SwitchId], chosen: [SwitchId]) -> List<Text> {
  mixes(ids, chosen).map(mix => "{mix.name} {mix.replaced}")
}

test "switches are replaced one at a time, from the lowest" {
  expect shown([2, 5, 9], []) == ["2 new [2]", "2 to 5 new [2, 5]", "all new [2, 5, 9]"]
  expect shown([2], []) == ["all new [2]"]
}

test "chosen switches make one mix, in whatever order and however often they're named" {
  expect shown([2, 5, 9], [9, 2, 9]) == ["2, 9 new [2, 9]", "all new [2, 5, 9]"]
  expect shown([2, 5], [5, 2]) == ["all new [2, 5]"]
}

test "a chosen switch has to exist" { expect mixes([2, 5], [5, 3]) fails UnknownSwitch { id: 3 } }

fn watched_mix(chosen: [SwitchId], has_mistake: Bool) -> Mix {
  to_watch(mixes([1, 2, 3], chosen), chosen, has_mistake)
}

test "the chosen mix is watched, or else all new if there's a mistake, or else all old" {
  expect watched_mix([3, 1], each(false, true)) == Mix { name: "1, 3 new", replaced: [1, 3] }
  expect watched_mix([3, 2, 1], false) == Mix { name: "all new", replaced: [1, 2, 3] }
  expect watched_mix([], true) == Mix { name: "all new", replaced: [1, 2, 3] }
  expect watched_mix([], false) == Mix { name: "all old", replaced: [] }
}
