// Finds a take's missing frames, incomplete exposure sets and mixed padding.
import ./names { without_padding }
import ./notation { Sequence }
import ./runs { Run, Width }
import ./takes { Take }

pub table Kind | label: Str {
  missing      | "missing"        // No pass has these frames.
  incomplete   | "incomplete"     // This pass lacks frames that another has.
  padding      | "mixed padding"  // These files are padded unlike the rest.
}

pub data Problem { kind: Kind, files: Sequence }

pub fn Problem.line(self) -> List<u8> {
  var line = concat([@kind.label, ": "])
  notation.write_ranges(edit line, @files.before, @files.runs, @files.after)
  line.push('\n')
  line
}

// Returns the frames that are in any of the sequences, in order, with a gap between any two runs.
fn frames_in(sequences: [Sequence], width: Width) -> List<Run> {
  var all = sequences.flat_map(sequence => sequence.runs), merged = List<Run>()
  all.sort_by_int(run => run.first)
  for run in all {
    if edit merged.last() is some(top) and run.first <= top.last + 1 {
      top.last = max(top.last, run.last)
    } else {
      merged.push(Run { ..run, width })
    }
  }

  merged
}

// Returns the frames of `whole` that `part` lacks. Both are as `frames_in` leaves them, and each
// run of `part` is within one of `whole`.
fn lacking(whole: [Run], part: [Run]) -> List<Run> {
  var gaps = List<Run>(), next = 0
  for run in whole {
    var first: Int = run.first
    while part.get(next) is some(present) and present.first <= run.last {
      if present.first > first { gaps.push(Run { ..run, first, last: present.first - 1 }) }
      first = present.last + 1
      next += 1
    }

    if first <= run.last { gaps.push(Run { ..run, first }) }
  }

  gaps
}

// Returns the part of a run that padding to `width` would spell differently.
fn misfit(run: Run, width: Width) -> Run? {
  if run.width == width { return none }
  last_short = 10.pow(max(run.width, width) - 1) - 1
  if run.first > last_short { none } else { Run { ..run, last: min(run.last, last_short) } }
}

// Returns the padding that fits the most files, and the widest if there's a tie.
fn usual_width(sequences: [Sequence]) -> Width {
  all = sequences.flat_map(sequence => sequence.runs)
  Set.of(all.map(run => run.width)).keys().min_by(width => {
    (all.filter_map(run => misfit(run, width)).sum(run => run.size()), -width)
  }) else panic("a take has a picture")
}

pub fn of(one: Take) -> List<Problem> {
  pictures = one.sequences.filter(sequence => names.is_picture(sequence.after))
  width = usual_width(pictures)
  poses = frames_in(pictures, width)
  var found = List<Problem>()
  span = Run { ..poses[0], last: poses[poses.size - 1].last }
  report(edit found, :missing, one.before, lacking([span], poses), one.after)

  // A pass has several spellings if its other numbers are padded in several ways.
  passes = pictures.group_by(pass => (without_padding(pass.before), without_padding(pass.after)))
  for _, spellings in passes {
    usual = spellings.find_max_by(spelling => spelling.file_count()) else panic("groups have items")
    absent = lacking(poses, frames_in(spellings, width))
    report(edit found, :incomplete, spellings[usual].before, absent, spellings[usual].after)
    for index, spelling in spellings {
      odd = spelling.runs.filter_map(run => if index == usual { misfit(run, width) } else { run })
      report(edit found, :padding, spelling.before, odd, spelling.after)
    }
  }

  found
}

fn report(
  edit found: List<Problem>,
  kind: Kind,
  before: [u8],
  take frames: List<Run>,
  after: [u8],
) {
  if frames.is_empty() { return }
  found.push(Problem { kind, files: Sequence { before, after, runs: frames } })
}
