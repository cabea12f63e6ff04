// The new number of each pose, and an order to move them in that needs no temporary names.
import ./printer { Direction }

// The poses numbered from `first` on, with no gap.
pub data Stretch { first: Int, size: Int where it > 0 }

// The stretch at `index`, which has `size` poses, moves so that it begins at `to`.
pub data Shift { index: Size, from: Int, to: Int, size: Int }

spec fn are_apart(first: Int, size: Int, other_first: Int, other_size: Int) -> Bool {
  first + size <= other_first or other_first + other_size <= first
}

// Numbers the poses from `start`, and returns the stretches' moves in the order to make them.
//
// Closing a gap only lowers the numbers after it, so the poses that move up all come first. They
// move from the top down, and then the rest move from the bottom up.
pub fn in_safe_order(stretches: [Stretch], start: Int) -> List<Shift> {
  require every i in 1..stretches.size {
    stretches[i - 1].first + stretches[i - 1].size <= stretches[i].first
  }

  // Each stretch moves once, and the poses keep their order, with no gaps.
  tested claim result.size == stretches.size
  tested claim every shift in result {
    shift.index < stretches.size
      and shift.from == stretches[shift.index].first
      and shift.size == stretches[shift.index].size
      and shift.to == start + stretches[..shift.index].sum(stretch => stretch.size)
  }

  // A stretch never lands on one that has yet to move, or on one that has moved.
  tested claim every i in 0..result.size {
    every later in i + 1..result.size {
      result[i].index != result[later].index
        and are_apart(result[i].to, result[i].size, result[later].from, result[later].size)
        and are_apart(result[i].to, result[i].size, result[later].to, result[later].size)
    }
  }

  var targets = List<Int>(), next = start
  for stretch in stretches {
    targets.push(next)
    next += stretch.size
  }

  var rising = 0
  while rising < stretches.size and stretches[rising].first < targets[rising] { rising += 1 }

  List.filled_by(stretches.size, step => {
    index = if step < rising { rising - 1 - step } else { step }
    Shift { index, from: stretches[index].first, to: targets[index], size: stretches[index].size }
  })
}

// A stretch's poses also move from the top down if they move up.
pub fn Shift.direction(self) -> Direction {
  if @to > @from { :down } else { :up }
}

// Returns which of the stretch's poses moves after `moved` others have.
pub fn Shift.next_pose(self, moved: Int) -> Int {
  if @direction() is :down { @size - 1 - moved } else { moved }
}

expect in_safe_order(
  [Stretch { first: 1, size: 1 }, Stretch { first: 2, size: 2 }, Stretch { first: 7, size: 2 }],
  3,
).map(shift => (shift.from, shift.to)) == [(2, 4), (1, 3), (7, 6)]
