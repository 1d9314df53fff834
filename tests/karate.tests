// Zachary's karate club, a real network. The expected numbers came from NetworkX 3.6.

import census { Shape, Triad }

// Each member, and their friends who have higher numbers.
const friends: List<(Int, List<Int>)> = [
  (0, [1, 2, 3, 4, 5, 6, 7, 8, 10, 11, 12, 13, 17, 19, 21, 31]),
  (1, [2, 3, 7, 13, 17, 19, 21, 30]),
  (2, [3, 7, 8, 9, 13, 27, 28, 32]),
  (3, [7, 12, 13]),
  (4, [6, 10]),
  (5, [6, 10, 16]),
  (6, [16]),
  (8, [30, 32, 33]),
  (9, [33]),
  (13, [33]),
  (14, [32, 33]),
  (15, [32, 33]),
  (18, [32, 33]),
  (19, [33]),
  (20, [32, 33]),
  (22, [32, 33]),
  (23, [25, 27, 29, 32, 33]),
  (24, [25, 27, 31]),
  (25, [31]),
  (26, [29, 33]),
  (27, [33]),
  (28, [31, 33]),
  (29, [32, 33]),
  (30, [32, 33]),
  (31, [32, 33]),
  (32, [33]),
]

pub fn friendships() -> List<(Int, Int)> {
  friends.flat_map(((member, others)) => others.map(other => (member, other)))
}

test "the club's shapes and clustering scores are those that NetworkX finds" {
  found = census.count_shapes(friendships())
  expect Shape.all.map(shape => found.count(shape)) == [393, 45, 681, 1098, 36, 452, 85, 11]

  scores = [0, 33, 11, 7].map(member => found.profiles[member].clustering())
  expect scores == [0.15, 0.11029411764705882, 0.0, 1.0]
}

test "with directions made up for it, the club's patterns are those that NetworkX finds" {
  var arrows = List<(Int, Int)>()
  for (a, b) in friendships() {
    direction = (a * 7 + b * b) % 3
    if direction != 0 { arrows.push((a, b)) }
    if direction != 1 { arrows.push((b, a)) }
  }

  found = census.count_triads(arrows)
  listed = Triad.all.map(triad => "{triad.code}={found.count(triad)}")
  expect listed[..8].join(" ")
    == "003=3971 012=1090 102=485 021D=87 021U=36 021C=98 111D=74 111U=66"
  expect listed[8..].join(" ") == "030T=9 030C=3 201=32 120D=7 120U=1 120C=11 210=14 300=0"
}
