// The new number of each pose, and an order to move them in that needs no temporary names.
import ./printer { Direction }

// The poses numbered from `first` on, with no gap.
pub data Stretch { first: Int, size: Int where it > 0 }

// The stretch at `index`, which has `size` poses, moves so that it begins at `to`.
pub data Shift { index: Size, from: Int, to: Int, size: Int }

spec fn are_apart(first: Int, size: Int, other_first: Int, other_size: Int) -> Bool {
  first + size <= other_first or other_first + other_size <= first
}

// Numbers the poses from `start`, and returns the stretches' moves in the order to make them.
//
// Closing a gap only lowers the numbers after it, so the poses that move up all come first. They
// move from the top down, and then the rest move from the bottom up.
pub fn in_safe_order(stretches: [Stretch], start: Int) -> List<Shift> {
  require every i in 1..stretches.size {
    stretches[i - 1].first + stretches[i - 1].size <= stretches[i].first
  }

  // Each stretch moves once, and the poses keep their order, with no gaps.
  claim result.size == stretches.size
  claim every shift in result {
    shift.index < stretches.size
      and shift.from == stretches[shift.index].first
      and shift.size == stretches[shift.index].size
      and shift.to == start + stretches[..shift.index].sum(stretch => stretch.size)
  }

  // A stretch never lands on one that has yet to move, or on one that has moved.
  claim every i in 0..result.size {
    every later in i + 1..result.size {
      result[i].index != result[later].index
        and are_apart(result[i].to, result[i].size, result[later].from, result[later].size)
        and are_apart(result[i].to, result[i].size, result[later].to, result[later].size)
    }
  }

  var targets = List<Int>(), next = start
  for at, stretch in stretches {
    invariant targets.size == at
    invariant next == start + stretches[..at].sum(one => one.size)
    invariant every i in 0..at { targets[i] == start + stretches[..i].sum(one => one.size) }

    targets.push(next)
    next += stretch.size
  }

  var rising = 0
  while rising < stretches.size and stretches[rising].first < targets[rising] { rising += 1 }

  // Two stretches are at least as far apart as they will be, and that's far enough not to overlap.
  prove every i in 0..stretches.size {
    every j in i + 1..stretches.size {
      stretches[j].first - stretches[i].first >= targets[j] - targets[i] >= stretches[i].size
    }
  }

  List.filled_by(stretches.size, step => {
    index = if step < rising { rising - 1 - step } else { step }
    Shift { index, from: stretches[index].first, to: targets[index], size: stretches[index].size }
  })
}

// A stretch's poses also move from the top down if they move up.
pub fn Shift.direction(self) -> Direction {
  if @to > @from { :down } else { :up }
}

// Returns which of the stretch's poses moves after `moved` others have.
pub fn Shift.next_pose(self, moved: Int) -> Int {
  require 0 <= moved < @size

  claim 0 <= result < @size

  if @direction() is :down { @size - 1 - moved } else { moved }
}

// Within a stretch too, each pose moves once, and never lands on one that has yet to move.
claim every shift: Shift {
  every moved in 0..shift.size {
    every later in moved + 1..shift.size {
      shift.next_pose(moved) != shift.next_pose(later)
        and shift.to + shift.next_pose(moved) != shift.from + shift.next_pose(later)
    }
  }
}

expect in_safe_order(
  [Stretch { first: 1, size: 1 }, Stretch { first: 2, size: 2 }, Stretch { first: 7, size: 2 }],
  3,
).map(shift => (shift.from, shift.to)) == [(2, 4), (1, 3), (7, 6)]
