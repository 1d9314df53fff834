// Compares two networks that have the same people and the same number of links.

import census { Role, Shape, Triad }

const friends: List<(Text, Text)> = [
  ("Ann", "Bo"),
  ("Bo", "Cy"),
  ("Cy", "Ann"),
  ("Cy", "Di"),
  ("Di", "Ed"),
  ("Ed", "Flo"),
  ("Flo", "Di"),
]

// Each of these is also an arrow, from the one who asks to the one who gives advice.
const advice: List<(Text, Text)> = [
  ("Ann", "Cy"),
  ("Bo", "Cy"),
  ("Di", "Cy"),
  ("Cy", "Ed"),
  ("Ann", "Flo"),
  ("Bo", "Flo"),
  ("Flo", "Di"),
]

fn main() {
  among_friends = census.count_shapes(friends)
  at_work = census.count_shapes(advice)
  Console.print("shape     friends  advice")
  for shape in Shape.all {
    left = "{among_friends.count(shape)}".pad_start(7)
    right = "{at_work.count(shape)}".pad_start(7)
    Console.print("{shape.name.pad_end(9)} {left} {right}")
  }

  Console.print("\nAmong friends:")
  for name, profile in among_friends.profiles {
    held = Role.all.filter(role => profile.tally(role) > 0)
    tallies = held.map(role => "{profile.tally(role)} {role.name}").join(", ")
    Console.print("{name.pad_end(3)}  clustering {profile.clustering().to_fixed(2)}  {tallies}")
  }

  Console.print("\nWho asks whom:")
  directed = census.count_triads(advice)
  for triad in Triad.all {
    if triad.is_connected() and directed.count(triad) > 0 {
      Console.print("{directed.count(triad)} {triad.name} ({triad.code})")
    }
  }
}
