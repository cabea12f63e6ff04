// The new number of each pose, and an order to move them in that needs no temporary names.
import ./printer { Direction }

// The poses numbered from `first` on, with no gap.
pub data Stretch { first: Int, size: Int where it > 0 }

// The stretch at `index`, which has `size` poses, moves so that it begins at `to`.
pub data Shift { index: Size, from: Int, to: Int, size: Int }

spec fn are_apart(first: Int, size: Int, other_first: Int, other_size: Int) -> Bool {
  first + size <= other_first or other_first + other_size <= first
}

// A stretch never lands on one that has yet to move, or on one that has moved.
pub spec fn are_in_safe_order(shifts: [Shift]) -> Bool {
  every i in 0..shifts.size {
    every later in i + 1..shifts.size {
      are_apart(shifts[i].from, shifts[i].size, shifts[later].from, shifts[later].size)
        and are_apart(shifts[i].to, shifts[i].size, shifts[later].from, shifts[later].size)
        and are_apart(shifts[i].to, shifts[i].size, shifts[later].to, shifts[later].size)
    }
  }
}

// The stretches keep their order, and their new numbers run from `start` with no gap.
pub spec fn are_numbered_from(shifts: [Shift], start: Int) -> Bool {
  every shift in shifts {
    shift.size > 0
      and shift.to >= start
      and (shift.to == start or any other in shifts { other.to + other.size == shift.to })
      and every other in shifts {
        other.from >= shift.from or other.to + other.size <= shift.to
      }
  }
}

// Numbers the poses from `start`, and returns the stretches' moves in the order to make them.
//
// Closing a gap only lowers the numbers after it, so the poses that move up all come first. They
// move from the top down, and then the rest move from the bottom up.
pub fn in_safe_order(stretches: [Stretch], start: Int) -> List<Shift> {
  proved require every i in 1..stretches.size {
    stretches[i - 1].first + stretches[i - 1].size <= stretches[i].first
  }

  // Each stretch moves once, to just after the poses that are before it.
  claim result.size == stretches.size
  claim every index in 0..stretches.size {
    any shift in result { shift.index == index }
  }

  claim every shift in result {
    shift.index < stretches.size
      and shift.from == stretches[shift.index].first
      and shift.size == stretches[shift.index].size
      and shift.to == start + stretches[..shift.index].sum(stretch => stretch.size)
  }

  claim are_in_safe_order(result)
  claim are_numbered_from(result, start)

  var targets = List<Int>(), next = start
  for at, stretch in stretches {
    invariant targets.size == at
    invariant next == start + stretches[..at].sum(one => one.size)
    invariant every i in 0..at { targets[i] == start + stretches[..i].sum(one => one.size) }

    targets.push(next)
    next += stretch.size
  }

  var rising = 0
  while rising < stretches.size and stretches[rising].first < targets[rising] { rising += 1 }

  // Two stretches are at least as far apart as they will be, and that's far enough not to overlap.
  prove every i in 0..stretches.size {
    every j in i + 1..stretches.size {
      stretches[j].first - stretches[i].first >= targets[j] - targets[i] >= stretches[i].size
    }
  }

  shifts = List.filled_by(stretches.size, step => {
    index = if step < rising { rising - 1 - step } else { step }
    Shift { index, from: stretches[index].first, to: targets[index], size: stretches[index].size }
  })

  prove every index in 0..stretches.size {
    shifts[if index < rising { rising - 1 - index } else { index }].index == index
  }

  prove every shift in shifts {
    shift.index == 0 or any other in shifts { other.to + other.size == shift.to }
  } by {
    if shift.index > 0 {
      below = shift.index - 1
      prove targets[shift.index] == targets[below] + stretches[below].size
      prove shifts[if below < rising { rising - 1 - below } else { below }].index == below
    }
  }

  shifts
}

// A stretch's poses also move from the top down if they move up.
pub fn Shift.direction(self) -> Direction {
  if @to > @from { :down } else { :up }
}

// Returns which of the stretch's poses moves after `moved` others have.
pub fn Shift.next_pose(self, moved: Int) -> Int {
  require 0 <= moved < @size

  claim 0 <= result < @size

  if @direction() is :down { @size - 1 - moved } else { moved }
}

// Within a stretch too, each pose moves once, and never lands on one that has yet to move.
claim every shift: Shift {
  every moved in 0..shift.size {
    every later in moved + 1..shift.size {
      shift.next_pose(moved) != shift.next_pose(later)
        and shift.to + shift.next_pose(moved) != shift.from + shift.next_pose(later)
    }
  }
}

expect in_safe_order(
  [Stretch { first: 1, size: 1 }, Stretch { first: 2, size: 2 }, Stretch { first: 7, size: 2 }],
  3,
).map(shift => (shift.from, shift.to)) == [(2, 4), (1, 3), (7, 6)]
