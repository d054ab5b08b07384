fn silent(number: PortNumber) -> PortView {
  PortView { number, cable_cost: 1, is_up: true, heard: none }
}

// `from` is the switch and the port that sent the hello.
fn hearing(number: PortNumber, root: SwitchId, cost: PathCost, from: (u8, u8)) -> PortView {
  PortView { ..silent(number), heard: Hello { root, cost, sender: from.0, sender_port: from.1 } }
}

test "a switch that hears of no lower identifier is the root" {
  expect elect(5, []) == Decision { root: 5, cost: 0, roles: [] }
  expect elect(5, [silent(1), hearing(2, 7, 0, (7, 1))])
    == Decision { root: 5, cost: 0, roles: [:designated, :designated] }
}

test "a lower root wins, however far away it is" {
  expect elect(5, [hearing(1, 2, 0, (2, 1)), hearing(2, 1, 90, (8, 1))])
    == Decision { root: 1, cost: 91, roles: [:designated, :root] }
}

test "the cable's own cost counts" {
  dear = PortView { ..hearing(1, 1, 0, (1, 1)), cable_cost: 19 }
  expect elect(5, [dear, hearing(2, 1, 4, (8, 1))])
    == Decision { root: 1, cost: 5, roles: [:blocked, :root] }
}

test "equal costs go to the lowest sender, then its lowest port, then the lowest own port" {
  expect elect(5, [hearing(1, 1, 4, (3, 1)), hearing(2, 1, 4, (2, 9))]).roles == [:blocked, :root]
  expect elect(5, [hearing(1, 1, 4, (2, 9)), hearing(2, 1, 4, (2, 8))]).roles == [:blocked, :root]
  expect elect(5, [hearing(2, 1, 4, (2, 8)), hearing(1, 1, 4, (2, 8))]).roles == [:blocked, :root]
}

test "of two switches as near to the root, the higher one blocks the cable between them" {
  uplink = hearing(1, 1, 0, (1, 1))
  expect elect(5, [uplink, hearing(2, 1, 1, (4, 2))]).roles == [:root, :blocked]
  expect elect(5, [uplink, hearing(2, 1, 1, (6, 2))]).roles == [:root, :designated]
}

test "a cable from a switch to itself is blocked at its higher port" {
  expect elect(5, [hearing(1, 5, 0, (5, 2)), hearing(2, 5, 0, (5, 1))]).roles
    == [:designated, :blocked]
}

test "what a cut cable's port once heard is ignored" {
  cut = PortView { ..hearing(1, 1, 0, (1, 1)), is_up: false }
  expect elect(5, [cut]) == Decision { root: 5, cost: 0, roles: [:down] }
}
