// Groups of switches, by position. Each group is led by its first, which has the lowest identifier.

// A member's parents lead to its leader. The proofs keep a list of the leaders themselves.
pub type Groups { parents: List<Size>, pub readonly leaders: ProofOnly<List<Size>> }
  claim @leaders.size == @parents.size
  claim every at, parent in @parents {
    parent <= at
      and @leaders[at] <= at
      and @leaders[parent] == @leaders[at]
      and (parent == at) == (@leaders[at] == at)
  }

pub fn Groups.new(count: Size) -> Groups {
  claim result.leaders.size == count and every at, leader in result.leaders { leader == at }

  parents: List<Size> = List.filled_by(count, at => at)
  Groups { leaders: proof_only(parents), parents }
}

pub fn Groups.leader(edit self, member: Size) -> Size {
  proved require member < @leaders.size
  claim @leaders == old @leaders
  claim result == @leaders[member] and @leaders[result] == result

  var at = member
  while @parents[at] != at {
    @parents[at] = @parents[@parents[at]]
    at = @parents[at]
  }

  at
}

// Returns the leaders once the groups that are led by `a` and `b` have become one.
pub spec fn merged(leaders: [Size], a: Size, b: Size) -> [Size] {
  leaders.map(leader => if leader == max(a, b) { min(a, b) } else { leader })
}

// Returns false if the two were already in one group.
pub fn Groups.join(edit self, a: Size, b: Size) -> Bool {
  proved require a < @leaders.size and b < @leaders.size
  spec before = old @leaders
  claim result == (before[a] != before[b])
  claim @leaders == merged(before, before[a], before[b])

  first = @leader(a)
  second = @leader(b)
  @parents[max(first, second)] = min(first, second)
  @leaders = proof_only(merged(@leaders, first, second))
  first != second
}
