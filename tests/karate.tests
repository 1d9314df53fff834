// Zachary's karate club, a real network. The expected numbers came from NetworkX 3.6.

import census { Shape, Triad }
import ./club { friendships }

test "the club's shapes and clustering scores are those that NetworkX finds" {
  found = census.count_shapes(friendships())
  expect Shape.all.map(shape => found.count(shape)) == [393, 45, 681, 1098, 36, 452, 85, 11]

  scores = [0, 33, 11, 7].map(member => found.profiles[member].clustering())
  expect scores == [0.15, 0.11029411764705882, 0.0, 1.0]
}

test "with directions made up for it, the club's patterns are those that NetworkX finds" {
  var arrows = List<(Int, Int)>()
  for (a, b) in friendships() {
    direction = (a * 7 + b * b) % 3
    if direction != 0 { arrows.push((a, b)) }
    if direction != 1 { arrows.push((b, a)) }
  }

  found = census.count_triads(arrows)
  listed = Triad.all.map(triad => "{triad.code}={found.count(triad)}")
  expect listed[..8].join(" ")
    == "003=3971 012=1090 102=485 021D=87 021U=36 021C=98 111D=74 111U=66"
  expect listed[8..].join(" ") == "030T=9 030C=3 201=32 120D=7 120U=1 120C=11 210=14 300=0"
}
