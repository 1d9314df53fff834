// Scratch space that says where each node is in a list of neighbors, from 1, or 0 if it isn't
// there.

import ../proofs/neighbors { is_ascending }

pub spec fn are_positions(positions: [u32], members: [u32]) -> Bool {
  (every at, node in members { node < positions.size and positions[node] == at + 1 })
    and every node, position in positions {
      position == 0 or position <= members.size and members[position - 1] == node
    }
}

pub spec fn are_zeros(numbers: [u32]) -> Bool {
  every number in numbers { number == 0 }
}

pub inline fn mark(edit positions: [u32], members: [u32]) {
  proved require are_zeros(positions) and is_ascending(members) and members.size <= u32.max_value()
  proved require every node in members { node < positions.size }
  claim never panics
  claim are_positions(positions, members)

  for at, node in members { positions[node] = u32(at + 1) }
}

pub inline fn unmark(edit positions: [u32], members: [u32]) {
  proved require are_positions(positions, members)
  claim never panics
  claim are_zeros(positions)

  for node in members { positions[node] = 0 }
}
