// Plans a take's new names. Only the frame's digits change, so a file can only ever land on a name
// of its own sequence, and the order from `shifts` keeps those apart.

part proofs/renumbering

import ./runs { Frame, Run, Width, has_frame }
import ./shifts { Shift, Stretch }
import ./shot_list { Frames }
import ./takes { Take }

// With this limit, the last frame of any listing that fits in memory still has at most 18 digits.
pub type Start = Int where 0 <= it <= 100_000_000_000_000_000

// With no `width`, a take keeps the widest that it has, or grows to fit its last frame.
pub data Style { start: Start = 1, width: Width? = none }

// Two files have the same frame under different padding, so they would get the same name.
pub data Clash { first: List<u8>, second: List<u8> }

// A take has more or fewer poses than its line of the shot list has frames.
pub data Miscount { poses: Int, frames: Int } where poses != frames

// One of the take's sequences has a file for each pose from a cut to the next, padded to `width`.
pub data Files { cut: Size, sequence: Size, width: Width }

// The poses are cut into stretches, whose poses all have the same files. The `files` of stretch n
// begin at `starts[n]`. `width` is the new padding.
pub type Plan {
  pub readonly shifts: List<Shift> = [],
  pub readonly width: Width = 1,
  files: List<Files> = [],
  starts: List<Size> = [],
}

pub fn Plan.files_of(self, shift: Shift) -> [Files] {
  claim result == @files_at(shift.index)

  @files[@starts[shift.index]..@starts[shift.index + 1]]
}

pub spec fn Plan.files_at(self, index: Size) -> [Files] {
  is_there = index + 1 < @starts.size and @starts[index] <= @starts[index + 1] <= @files.size
  if is_there { @files[@starts[index]..@starts[index + 1]] } else { [] }
}

// Whether one of the take's sequences has a file at this frame, in a run with this padding.
spec fn has_file(one: Take, sequence: Size, frame: Int, width: Width) -> Bool {
  sequence < one.sequences.size and any run in one.sequences[sequence].runs {
    run.first <= frame <= run.last and run.width == width
  }
}

// Whether any of the take's files has the frame, even if it's only a sidecar.
spec fn is_pose(one: Take, frame: Int) -> Bool {
  any sequence in one.sequences { has_frame(sequence.runs, frame) }
}

// These are all the files of the pose and no others, with at most one from each sequence.
spec fn are_files_of(one: Take, pose: Int, files: [Files]) -> Bool {
  files.size > 0
    and (every file in files { has_file(one, file.sequence, pose, file.width) })
    and (every i in 1..files.size { files[i - 1].sequence < files[i].sequence })
    and every index, sequence in one.sequences {
      every run in sequence.runs {
        not run.first <= pose <= run.last
          or any file in files { file.sequence == index and file.width == run.width }
      }
    }
}

// No sequence has a frame twice.
spec fn has_no_clash(one: Take) -> Bool {
  every sequence in one.sequences { have_own_frames(sequence.runs) }
}

spec fn have_own_frames(frames: [Run]) -> Bool {
  every later, run in frames {
    every earlier in 0..later {
      frames[earlier].last < run.first or run.last < frames[earlier].first
    }
  }
}

// Returns the frames at which any run begins, or has just ended, in order.
fn cuts_in(one: Take) -> List<Int> {
  claim are_cuts(one, result)

  var cuts = List<Int>()
  for index, sequence in one.sequences {
    invariant every done in one.sequences[..index] { have_cuts(done.runs, cuts) }

    for at, run in sequence.runs {
      invariant have_cuts(sequence.runs[..at], cuts)

      cuts.push(run.first)
      cuts.push(run.last + 1)
    }
  }

  if not cuts.is_sorted() { cuts.sort_by_int(cut => cut) }
  cuts.dedup()
  cuts
}

// Returns the files from each cut to the next, in order.
fn files_between(one: Take, cuts: [Int]) -> List<Files> {
  proved require are_cuts(one, cuts)
  claim are_files(one, cuts, result, one.sequences.size)
  claim every later, file in result {
    every earlier in 0..later {
      result[earlier].cut < file.cut
        or (result[earlier].cut == file.cut and result[earlier].sequence <= file.sequence)
    }
  }

  claim if has_no_clash(one) { are_distinct(result) }

  var files = List<Files>()
  for index, sequence in one.sequences {
    invariant are_files(one, cuts, files, index)
    invariant every file in files { file.sequence < index }
    invariant files.sorted((a, b) => a.sequence < b.sequence)
    invariant if has_no_clash(one) { are_distinct(files) }

    add_files(edit files, index, sequence.runs, cuts)
  }

  // The sort is stable, so files that clash end up side by side.
  if not files.is_sorted_by(next => next.cut) { files.sort_by_int(next => next.cut) }
  files
}

fn add_files(edit files: List<Files>, sequence: Size, frames: [Run], cuts: [Int]) {
  proved require are_rising(cuts), have_cuts(frames, cuts)
  claim (old files).is_prefix_of(files)
  claim are_files_in(frames, sequence, cuts, files[(old files).size..])

  var cut = 0
  for at, run in frames {
    invariant are_files_in(frames[..at], sequence, cuts, files[(old files).size..])

    // A run usually begins at the cut after the one that ended the run before it.
    is_next = cuts.get(cut + 1) == run.first
    cut = if is_next { cut + 1 } else { cuts.partition_point(frame => frame < run.first) }
    spec earlier = files
    spec first = cut
    while cuts[cut] <= run.last {
      invariant first <= cut < cuts.size
        and earlier.is_prefix_of(files)
        and files.size == earlier.size + cut - first
      invariant every i in earlier.size..files.size {
        files[i].cut == first + i - earlier.size
          and files[i].sequence == sequence
          and files[i].width == run.width
      }

      files.push(Files { cut, sequence, width: run.width })
      cut += 1
    }

    prove every i in first..cut {
      files[(old files).size..][earlier.size - (old files).size + i - first].cut == i
    }
  }
}

fn name_of(one: Take, files: Files, frame: Frame) -> List<u8> {
  var name = copy one.sequences[files.sequence].before
  runs.write_frame(edit name, frame, files.width)
  name + one.sequences[files.sequence].after
}

// Returns where each cut's files begin, and then where they all end.
fn starts_in(files: [Files]) -> List<Size> {
  claim are_starts(files, result)

  var starts = List<Size>()
  for at, next in files {
    if at == 0 or files[at - 1].cut != next.cut { starts.push(at) }
  }

  starts.push(files.size)
  starts
}

fn refuse_clash(one: Take, cuts: [Int], files: [Files]) {
  claim fails == any at in 1..files.size { is_same_place(files[at - 1], files[at]) }

  for at in 1..files.size {
    (first, second) = (files[at - 1], files[at])
    if first.cut == second.cut and first.sequence == second.sequence {
      frame = cuts[first.cut]
      fail Clash { first: name_of(one, first, frame), second: name_of(one, second, frame) }
    }
  }
}

// Each pose that the plan moves goes with all of its files.
pub spec fn Plan.keeps_poses_whole(self, one: Take) -> Bool {
  every shift in @shifts {
    every pose in shift.from..shift.from + shift.size {
      are_files_of(one, pose, @files_at(shift.index))
    }
  }
}

// The plan has every pose, unless the take has just one.
pub spec fn Plan.has_every_pose(self, one: Take) -> Bool {
  every pose: Frame {
    not is_pose(one, pose)
      or (any shift in @shifts { shift.from <= pose < shift.from + shift.size })
      or @shifts.size == 0 and every other: Frame { other == pose or not is_pose(one, other) }
  }
}

pub spec fn Plan.is_safe_for(self, one: Take) -> Bool {
  @keeps_poses_whole(one)
    and @has_every_pose(one)
    and shifts.are_in_safe_order(@shifts)
    and shifts.keep_their_order(@shifts)
}

// Every pose moves, even a lone one, and the new numbers are just the listed frames.
pub spec fn Plan.is_onto(self, one: Take, listed: Frames) -> Bool {
  (every pose: Frame { not is_pose(one, pose) or shifts.is_moved(@shifts, pose) })
    and every frame: Int { shifts.is_new_number(@shifts, frame) == listed.has(frame) }
}

fn stretches_of(listed: Frames) -> List<Stretch> {
  claim shifts.are_rising(result) and result.sum(stretch => stretch.size) == listed.count()
  claim every frame: Int { shifts.is_in_any(result, frame) == listed.has(frame) }

  listed.as_runs(1).map(run => Stretch { first: run.first, size: run.size() })
}

// The poses go onto the `listed` frames if there are any, and otherwise from the style's start on.
pub fn plan(one: Take, style: Style, listed: read Frames? = none) -> Plan {
  claim if has_no_clash(one) { succeeds or (listed is not none and fails Miscount { .. }) }
  claim if succeeds { result.is_safe_for(one) }
  claim if succeeds and listed is none { shifts.are_numbered_from(result.shifts, style.start) }
  claim if succeeds and listed is some(frames) { result.is_onto(one, frames) }

  cuts = cuts_in(one)
  files = files_between(one, cuts)
  starts = starts_in(files)
  stretches = List.filled_by(starts.size - 1, index => {
    cut = files[starts[index]].cut
    Stretch { first: cuts[cut], size: cuts[cut + 1] - cuts[cut] }
  })

  pose_count = stretches.sum(stretch => stretch.size)
  if listed is some(frames) and frames.count() != pose_count {
    fail Miscount { poses: pose_count, frames: frames.count() }
  }

  refuse_clash(one, cuts, files)
  prove is_cut_up(one, cuts, files, starts)
  prove every index, stretch in stretches {
    every pose in stretch.first..stretch.first + stretch.size {
      are_files_of(one, pose, files[starts[index]..starts[index + 1]])
    }
  } by {
    stretch_has_its_files(one, cuts, files, starts, index)
  }

  prove every pose: Frame {
    not is_pose(one, pose)
      or any stretch in stretches { stretch.first <= pose < stretch.first + stretch.size }
  } by {
    if is_pose(one, pose) { pose_is_in_a_stretch(one, cuts, files, starts, pose) }
  }

  // One pose isn't a sequence. Its number may well be a year, or a size.
  prove pose_count >= stretches.size
  if pose_count < 2 and listed is none { return Plan {} }

  targets: List<Stretch> = match listed {
    some(frames) => stretches_of(frames)
    none => [Stretch { first: style.start, size: pose_count }]
  }

  top = targets[targets.size - 1]
  var widest: Width = 1
  for next in files { widest = max(widest, next.width) }
  width = style.width else max(widest, runs.digit_count(top.first + top.size - 1))
  moves = shifts.in_safe_order(stretches, targets)
  proof if listed is none { shifts.one_target_has_no_gap(moves, style.start, pose_count) }
  Plan { shifts: moves, width, files, starts }
}
