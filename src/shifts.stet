// The new number of each pose, and an order to move them in that needs no temporary names.
import ./printer { Direction }

// The poses numbered from `first` on, with no gap.
pub data Stretch { first: Int, size: Int where it > 0 }

// The `size` poses from `from` on, which are in the stretch at `index`, move to begin at `to`.
pub data Shift { index: Size, from: Int, to: Int, size: Int }

spec fn are_apart(first: Int, size: Int, other_first: Int, other_size: Int) -> Bool {
  first + size <= other_first or other_first + other_size <= first
}

// A shift never lands on one that has yet to move, or on one that has moved.
pub spec fn are_in_safe_order(shifts: [Shift]) -> Bool {
  every i in 0..shifts.size {
    every later in i + 1..shifts.size {
      are_apart(shifts[i].from, shifts[i].size, shifts[later].from, shifts[later].size)
        and are_apart(shifts[i].to, shifts[i].size, shifts[later].from, shifts[later].size)
        and are_apart(shifts[i].to, shifts[i].size, shifts[later].to, shifts[later].size)
    }
  }
}

pub spec fn keep_their_order(shifts: [Shift]) -> Bool {
  every shift in shifts {
    shift.size > 0 and every other in shifts {
      other.from >= shift.from or other.to + other.size <= shift.to
    }
  }
}

// The new numbers run from `start` with no gap.
pub spec fn are_numbered_from(shifts: [Shift], start: Int) -> Bool {
  every shift in shifts {
    shift.to >= start
      and (shift.to == start or any other in shifts { other.to + other.size == shift.to })
  }
}

pub spec fn is_new_number(shifts: [Shift], frame: Int) -> Bool {
  any shift in shifts { shift.to <= frame < shift.to + shift.size }
}

pub spec fn is_in_any(stretches: [Stretch], frame: Int) -> Bool {
  any stretch in stretches { stretch.first <= frame < stretch.first + stretch.size }
}

pub spec fn are_rising(stretches: [Stretch]) -> Bool {
  every later, stretch in stretches {
    every earlier in 0..later {
      stretches[earlier].first + stretches[earlier].size <= stretch.first
    }
  }
}

// The shifts move just the stretches' poses, onto just the targets' numbers.
pub spec fn are_onto(shifts: [Shift], stretches: [Stretch], targets: [Stretch]) -> Bool {
  (every shift in shifts { is_part_of(shift, stretches) })
    and (every pose: Int { not is_in_any(stretches, pose) or is_moved(shifts, pose) })
    and (every frame: Int { is_new_number(shifts, frame) == is_in_any(targets, frame) })
}

pub spec fn is_moved(shifts: [Shift], pose: Int) -> Bool {
  any shift in shifts { shift.from <= pose < shift.from + shift.size }
}

spec fn is_part_of(shift: Shift, stretches: [Stretch]) -> Bool {
  shift.size > 0
    and stretches.get(shift.index) is some(stretch)
    and stretch.first <= shift.from
    and shift.from + shift.size <= stretch.first + stretch.size
}

spec fn is_below(a: Shift, b: Shift) -> Bool { a.from + a.size <= b.from and a.to + a.size <= b.to }

spec fn are_bottom_up(shifts: [Shift]) -> Bool {
  every later, shift in shifts {
    every earlier in 0..later { is_below(shifts[earlier], shift) }
  }
}

// A walk through the stretches is `done` numbers into the one at `index`, or else at their end.
spec fn is_place(stretches: [Stretch], index: Int, done: Int) -> Bool {
  if 0 <= index < stretches.size {
    0 <= done < stretches[index].size
  } else {
    index == stretches.size and done == 0
  }
}

spec fn is_passed(stretches: [Stretch], index: Int, done: Int, number: Int) -> Bool {
  not 0 <= index < stretches.size or number < stretches[index].first + done
}

// Gives the poses the targets' numbers in turn. A stretch is split wherever a target ends.
fn paired(stretches: [Stretch], targets: [Stretch]) -> List<Shift> {
  proved require are_rising(stretches), are_rising(targets)
  proved require stretches.sum(one => one.size) == targets.sum(one => one.size)
  claim are_onto(result, stretches, targets) and are_bottom_up(result)

  var shifts = List<Shift>(), index = 0, moved = 0, target = 0, used = 0
  while index < stretches.size {
    // The two walks have as far to go, and the shifts so far pair up all that they've passed.
    invariant is_place(stretches, index, moved) and is_place(targets, target, used)
    invariant stretches[index..].sum(one => one.size) - moved
      == targets[target..].sum(one => one.size) - used
    invariant are_bottom_up(shifts) and every shift in shifts { is_part_of(shift, stretches) }
    invariant every shift in shifts {
      is_passed(stretches, index, moved, shift.from + shift.size - 1)
        and is_passed(targets, target, used, shift.to + shift.size - 1)
    }

    invariant every pose: Int {
      is_moved(shifts, pose)
        == (is_in_any(stretches, pose) and is_passed(stretches, index, moved, pose))
    }

    invariant every frame: Int {
      is_new_number(shifts, frame)
        == (is_in_any(targets, frame) and is_passed(targets, target, used, frame))
    }

    (from, to) = (stretches[index], targets[target])
    size = min(from.size - moved, to.size - used)
    shifts.push(Shift { index, from: from.first + moved, to: to.first + used, size })
    moved += size
    used += size
    if moved == from.size { (index, moved) = (index + 1, 0) }
    if used == to.size { (target, used) = (target + 1, 0) }
  }

  shifts
}

// Gives the poses the targets' numbers, and returns the moves in the order to make them.
//
// Poses keep their order, so one can only land on another that moves the same way, and is ahead of
// it. So those that move up go from the top down, and then the rest go from the bottom up.
pub fn in_safe_order(stretches: [Stretch], targets: [Stretch]) -> List<Shift> {
  proved require are_rising(stretches), are_rising(targets)
  proved require stretches.sum(one => one.size) == targets.sum(one => one.size)
  claim are_onto(result, stretches, targets)
  claim are_in_safe_order(result) and keep_their_order(result)

  all = paired(stretches, targets)
  all.filter(shift => shift.to > shift.from).reversed()
    + all.filter(shift => shift.to <= shift.from)
}

// A shift's poses also move from the top down if they move up.
pub fn Shift.direction(self) -> Direction {
  if @to > @from { :down } else { :up }
}

// Which of the shift's poses moves after `moved` others have.
pub spec fn Shift.pose_after(self, moved: Int) -> Int {
  if @to > @from { @size - 1 - moved } else { moved }
}

pub fn Shift.next_pose(self, moved: Int) -> Int {
  require 0 <= moved < @size

  claim 0 <= result < @size and result == @pose_after(moved)

  if @direction() is :down { @size - 1 - moved } else { moved }
}

// Shifts that are onto one stretch leave no gap in it.
pub proof fn one_target_has_no_gap(shifts: [Shift], start: Int, count: Int) {
  require are_in_safe_order(shifts), every shift in shifts { shift.size > 0 }
  require every frame: Int {
    is_new_number(shifts, frame) == (start <= frame < start + count)
  }

  claim are_numbered_from(shifts, start)

  prove every shift in shifts { is_new_number(shifts, shift.to) }
  prove every shift in shifts { shift.to == start or is_new_number(shifts, shift.to - 1) }
}

// Each of a shift's poses has its turn.
pub proof fn each_pose_moves(shift: Shift, pose: Int) {
  require 0 <= pose < shift.size
  claim any moved in 0..shift.size { shift.pose_after(moved) == pose }

  prove shift.pose_after(shift.pose_after(pose)) == pose
}

// Compares any pose's move with any later one, in the same shift or another. They move different
// poses to different numbers, in the same order as before, and the first doesn't land on the
// second.
pub proof fn no_pose_is_overwritten(shifts: [Shift], first: (Size, Size), second: (Size, Size)) {
  require are_in_safe_order(shifts), keep_their_order(shifts)
  require first.0 < second.0 or (first.0 == second.0 and first.1 < second.1)
  require second.0 < shifts.size, first.1 < shifts[first.0].size, second.1 < shifts[second.0].size

  spec a = shifts[first.0]
  spec b = shifts[second.0]
  spec from = a.from + a.pose_after(first.1)
  spec to = a.to + a.pose_after(first.1)
  spec later_from = b.from + b.pose_after(second.1)
  spec later_to = b.to + b.pose_after(second.1)
  claim from != later_from and to != later_to and to != later_from
  claim (from < later_from) == (to < later_to)
}

expect in_safe_order(
  [Stretch { first: 1, size: 1 }, Stretch { first: 2, size: 2 }, Stretch { first: 7, size: 2 }],
  [Stretch { first: 3, size: 5 }],
).map(shift => (shift.from, shift.to)) == [(2, 4), (1, 3), (7, 6)]

// Poses that move up and down may take turns.
expect in_safe_order(
  [Stretch { first: 2, size: 3 }, Stretch { first: 9, size: 2 }],
  [Stretch { first: 1, size: 1 }, Stretch { first: 4, size: 3 }, Stretch { first: 12, size: 1 }],
).map(shift => (shift.from, shift.to, shift.size)) == [(10, 12, 1), (3, 4, 2), (2, 1, 1), (9, 6, 1)]
