// The wiring of the small networks that several tests play. None ends with a newline.

pub const pair = "switch 1 2\ncable 1:1 2:1 cost 19"

// Port 3:2 is blocked.
pub const even_triangle = """
  switch 1 2 3
  cable 1:1 2:1 cost 4
  cable 1:2 3:1 cost 4
  cable 2:2 3:2 cost 4
  """

// Each cost is named for the switches that its cable joins.
pub fn uneven_triangle(one_two: Int, two_three: Int, one_three: Int) -> Text {
  """
    switch 1 2 3
    cable 1:1 2:1 cost {one_two}
    cable 2:2 3:1 cost {two_three}
    cable 1:2 3:2 cost {one_three}
    """
}

// examples/square.net without its events. Switch 4's two ways to the root tie, and port 2 wins.
pub const square = """
  switch 1 2 3 4
  cable 1:1 2:1 cost 4
  cable 1:2 3:1 cost 4
  cable 2:2 4:2 cost 4
  cable 3:2 4:1 cost 4
  """

// Switches 2, 3 and 4 make a triangle that hangs from port 1:1. Once that's cut, the rumor of
// switch 1 goes round them. Any further switches have no cables, and only make hellos last longer.
pub fn hanging_triangle(switches: Size) -> Text {
  """
    switch {List.filled_by(switches, at => "{at + 1}").join(" ")}
    cable 1:1 2:3
    cable 2:2 3:1
    cable 3:2 4:1
    cable 4:2 2:1
    """
}
