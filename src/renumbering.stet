// Plans a take's new names. Only the frame's digits change, so a file can only ever land on a name
// of its own sequence, and the order from `shifts` keeps those apart.
import ./runs { Frame, Width }
import ./shifts { Shift, Stretch }
import ./takes { Take }

// With this limit, the last frame of any listing that fits in memory still has at most 18 digits.
pub type Start = Int where 0 <= it <= 100_000_000_000_000_000

// With no `width`, a take keeps the widest that it has, or grows to fit its last frame.
pub data Style { start: Start = 1, width: Width? = none }

// Two files have the same frame under different padding, so they would get the same name.
pub data Clash { first: List<u8>, second: List<u8> }

// One of the take's sequences has a file for each pose from a cut to the next, padded to `width`.
pub data Files { cut: Size, sequence: Size, width: Width }

// The poses are cut into stretches, whose poses all have the same files. The `files` of stretch n
// begin at `starts[n]`. `width` is the new padding.
pub type Plan {
  pub readonly shifts: List<Shift> = [],
  pub readonly width: Width = 1,
  files: List<Files> = [],
  starts: List<Size> = [],
}

pub fn Plan.files_of(self, shift: Shift) -> [Files] {
  @files[@starts[shift.index]..@starts[shift.index + 1]]
}

// Returns the frames at which any run begins, or has just ended, in order.
fn cuts_in(one: Take) -> List<Int> {
  var cuts = List<Int>()
  for sequence in one.sequences {
    for run in sequence.runs {
      cuts.push(run.first)
      cuts.push(run.last + 1)
    }
  }

  if not cuts.is_sorted() { cuts.sort_by_int(cut => cut) }
  cuts.dedup()
  cuts
}

// Returns the files from each cut to the next, in order.
fn files_between(one: Take, cuts: [Int]) -> List<Files> {
  var files = List<Files>()
  for index, sequence in one.sequences {
    var cut = 0
    for run in sequence.runs {
      // A run usually begins at the cut after the one that ended the run before it.
      is_next = cuts.get(cut + 1) == run.first
      cut = if is_next { cut + 1 } else { cuts.partition_point(frame => frame < run.first) }
      while cuts[cut] <= run.last {
        files.push(Files { cut, sequence: index, width: run.width })
        cut += 1
      }
    }
  }

  // The sort is stable, so files that clash end up side by side.
  if not files.is_sorted_by(next => next.cut) { files.sort_by_int(next => next.cut) }
  files
}

fn name_of(one: Take, files: Files, frame: Frame) -> List<u8> {
  var name = copy one.sequences[files.sequence].before
  runs.write_frame(edit name, frame, files.width)
  name + one.sequences[files.sequence].after
}

pub fn plan(one: Take, style: Style) -> Plan {
  cuts = cuts_in(one)
  files = files_between(one, cuts)
  var stretches = List<Stretch>(), starts = List<Size>(), widest: Width = 1
  for at, next in files {
    first = cuts[next.cut]
    widest = max(widest, next.width)
    if at == 0 or files[at - 1].cut != next.cut {
      stretches.push(Stretch { first, size: cuts[next.cut + 1] - first })
      starts.push(at)
    } else if files[at - 1].sequence == next.sequence {
      fail Clash { first: name_of(one, files[at - 1], first), second: name_of(one, next, first) }
    }
  }

  starts.push(files.size)

  // One pose isn't a sequence. Its number may well be a year, or a size.
  pose_count = stretches.sum(stretch => stretch.size)
  if pose_count < 2 { return Plan {} }

  width = style.width else max(widest, runs.digit_count(style.start + pose_count - 1))
  Plan { shifts: shifts.in_safe_order(stretches, style.start), width, files, starts }
}
