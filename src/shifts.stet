// The new number of each pose, and an order to move them in that needs no temporary names.

pub data Shift { from: Int, to: Int }

// Numbers the poses from `start`, and returns their moves in the order to make them.
//
// Closing a gap only lowers the numbers after it, so the poses that move up all come first. They
// move from the top down, and then the rest move from the bottom up.
pub fn in_safe_order(poses: [Int], start: Int) -> List<Shift> {
  require every i in 1..poses.size { poses[i - 1] < poses[i] }

  // Each pose moves once, and the poses keep their order, with no gaps.
  claim result.size == poses.size
  claim every shift in result {
    0 <= shift.to - start < poses.size and shift.from == poses[shift.to - start]
  }

  // A pose never lands on one that has yet to move, or on one that has moved.
  claim every i in 0..result.size {
    every later in i + 1..result.size {
      result[i].to != result[later].from and result[i].to != result[later].to
    }
  }

  var rising = 0
  while rising < poses.size and poses[rising] < start + rising { rising += 1 }

  // Two poses are at least as far apart as their new numbers will be.
  prove every i in 0..poses.size {
    every j in i..poses.size { poses[j] - poses[i] >= j - i }
  }

  List.filled_by(poses.size, step => {
    pose = if step < rising { rising - 1 - step } else { step }
    Shift { from: poses[pose], to: start + pose }
  })
}

expect in_safe_order([1, 2, 7, 8], 3).map(shift => (shift.from, shift.to))
  == [(2, 4), (1, 3), (7, 5), (8, 6)]
