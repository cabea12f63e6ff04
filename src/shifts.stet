// The new number of each pose, and an order to move them in that needs no temporary names.
import ./printer { Direction }

// The poses numbered from `first` on, with no gap.
pub data Stretch { first: Int, size: Int where it > 0 }

// The stretch at `index`, which has `size` poses, moves so that it begins at `to`.
pub data Shift { index: Size, from: Int, to: Int, size: Int }

spec fn are_apart(first: Int, size: Int, other_first: Int, other_size: Int) -> Bool {
  first + size <= other_first or other_first + other_size <= first
}

// A stretch never lands on one that has yet to move, or on one that has moved.
pub spec fn are_in_safe_order(shifts: [Shift]) -> Bool {
  every i in 0..shifts.size {
    every later in i + 1..shifts.size {
      are_apart(shifts[i].from, shifts[i].size, shifts[later].from, shifts[later].size)
        and are_apart(shifts[i].to, shifts[i].size, shifts[later].from, shifts[later].size)
        and are_apart(shifts[i].to, shifts[i].size, shifts[later].to, shifts[later].size)
    }
  }
}

// The stretches keep their order, and their new numbers run from `start` with no gap.
pub spec fn are_numbered_from(shifts: [Shift], start: Int) -> Bool {
  every shift in shifts {
    shift.size > 0
      and shift.to >= start
      and (shift.to == start or any other in shifts { other.to + other.size == shift.to })
      and every other in shifts {
        other.from >= shift.from or other.to + other.size <= shift.to
      }
  }
}

// Numbers the poses from `start`, and returns the stretches' moves in the order to make them.
//
// Closing a gap only lowers the numbers after it, so the poses that move up all come first. They
// move from the top down, and then the rest move from the bottom up.
pub fn in_safe_order(stretches: [Stretch], start: Int) -> List<Shift> {
  proved require every i in 1..stretches.size {
    stretches[i - 1].first + stretches[i - 1].size <= stretches[i].first
  }

  // Each stretch moves once, to just after the poses that are before it.
  claim result.size == stretches.size
  claim every index in 0..stretches.size {
    any shift in result { shift.index == index }
  }

  claim every shift in result {
    shift.index < stretches.size
      and shift.from == stretches[shift.index].first
      and shift.size == stretches[shift.index].size
      and shift.to == start + stretches[..shift.index].sum(stretch => stretch.size)
  }

  claim are_in_safe_order(result)
  claim are_numbered_from(result, start)

  var targets = List<Int>(), next = start
  for at, stretch in stretches {
    invariant targets.size == at
    invariant next == start + stretches[..at].sum(one => one.size)
    invariant every i in 0..at { targets[i] == start + stretches[..i].sum(one => one.size) }

    targets.push(next)
    next += stretch.size
  }

  var rising = 0
  while rising < stretches.size and stretches[rising].first < targets[rising] { rising += 1 }

  // Two stretches are at least as far apart as they will be, and that's far enough not to overlap.
  prove every i in 0..stretches.size {
    every j in i + 1..stretches.size {
      stretches[j].first - stretches[i].first >= targets[j] - targets[i] >= stretches[i].size
    }
  }

  shifts = List.filled_by(stretches.size, step => {
    index = if step < rising { rising - 1 - step } else { step }
    Shift { index, from: stretches[index].first, to: targets[index], size: stretches[index].size }
  })

  prove every index in 0..stretches.size {
    shifts[if index < rising { rising - 1 - index } else { index }].index == index
  }

  prove every shift in shifts {
    shift.index == 0 or any other in shifts { other.to + other.size == shift.to }
  } by {
    if shift.index > 0 {
      below = shift.index - 1
      prove shifts[if below < rising { rising - 1 - below } else { below }].index == below
    }
  }

  shifts
}

// A stretch's poses also move from the top down if they move up.
pub fn Shift.direction(self) -> Direction {
  if @to > @from { :down } else { :up }
}

// Which of the stretch's poses moves after `moved` others have.
pub spec fn Shift.pose_after(self, moved: Int) -> Int {
  if @to > @from { @size - 1 - moved } else { moved }
}

pub fn Shift.next_pose(self, moved: Int) -> Int {
  require 0 <= moved < @size

  claim 0 <= result < @size and result == @pose_after(moved)

  if @direction() is :down { @size - 1 - moved } else { moved }
}

// Each of a stretch's poses has its turn.
pub proof fn each_pose_moves(shift: Shift, pose: Int) {
  require 0 <= pose < shift.size
  claim any moved in 0..shift.size { shift.pose_after(moved) == pose }

  prove shift.pose_after(shift.pose_after(pose)) == pose
}

// Compares any pose's move with any later one, in the same stretch or another. They move different
// poses to different numbers, in the same order as before, and the first doesn't land on the
// second.
pub proof fn no_pose_is_overwritten(
  shifts: [Shift],
  start: Int,
  first: (Size, Size),
  second: (Size, Size),
) {
  require are_in_safe_order(shifts), are_numbered_from(shifts, start)
  require first.0 < second.0 or (first.0 == second.0 and first.1 < second.1)
  require second.0 < shifts.size, first.1 < shifts[first.0].size, second.1 < shifts[second.0].size

  spec a = shifts[first.0]
  spec b = shifts[second.0]
  spec from = a.from + a.pose_after(first.1)
  spec to = a.to + a.pose_after(first.1)
  spec later_from = b.from + b.pose_after(second.1)
  spec later_to = b.to + b.pose_after(second.1)
  claim from != later_from and to != later_to and to != later_from
  claim (from < later_from) == (to < later_to)
}

expect in_safe_order(
  [Stretch { first: 1, size: 1 }, Stretch { first: 2, size: 2 }, Stretch { first: 7, size: 2 }],
  3,
).map(shift => (shift.from, shift.to)) == [(2, 4), (1, 3), (7, 6)]
