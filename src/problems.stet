// Finds a take's missing frames, incomplete exposure sets and mixed padding.
import ./names
import ./notation { Sequence }
import ./runs { Run, Width }
import ./takes { Take }

pub table Kind | label: Str {
  missing      | "missing"        // No pass has these frames.
  incomplete   | "incomplete"     // This pass lacks frames that another has.
  padding      | "mixed padding"  // These files are padded unlike the rest.
}

// Some of a take's sequences.
type Sequences = [read Sequence]

// Returns the frames that are in any of the sequences, in order, with a gap between any two runs.
fn frames_in(sequences: Sequences, width: Width) -> List<Run> {
  var all = List<Run>(), kept = 0
  all.reserve(sequences.sum(sequence => sequence.runs.size))
  for sequence in sequences { all.extend(sequence.runs) }
  if sequences.size > 1 { all.sort_by_int(run => run.first) }
  for at in 0..all.size {
    run = all[at]
    if kept > 0 and run.first <= all[kept - 1].last + 1 {
      all[kept - 1].last = max(all[kept - 1].last, run.last)
    } else {
      all[kept] = Run { ..run, width }
      kept += 1
    }
  }

  all.truncate(kept)
  all
}

// Returns the frames of `whole` that `part` lacks. Both are as `frames_in` leaves them, and each
// run of `part` is within one of `whole`.
fn lacking(whole: [Run], part: [Run]) -> List<Run> {
  var gaps = List<Run>(), next = 0
  for run in whole {
    var first: Int = run.first
    while part.get(next) is some(present) and present.first <= run.last {
      if present.first > first { gaps.push(Run { ..run, first, last: present.first - 1 }) }
      first = present.last + 1
      next += 1
    }

    if first <= run.last { gaps.push(Run { ..run, first }) }
  }

  gaps
}

// Returns the part of a run that padding to `width` would spell differently.
fn misfit(run: Run, width: Width) -> Run? {
  if run.width == width { return none }
  last_short = 10.pow(max(run.width, width) - 1) - 1
  if run.first > last_short { none } else { Run { ..run, last: min(run.last, last_short) } }
}

// Returns the padding that fits the most files, and the widest if there's a tie.
fn usual_width(sequences: Sequences) -> Width {
  var widths = List<Width>()
  for sequence in sequences {
    for run in sequence.runs { widths.push_unique(run.width) }
  }

  if widths is [only] { return only }
  widths.min_by(width => (misfit_count(sequences, width), -width))
    else panic("a take has a picture")
}

fn misfit_count(sequences: Sequences, width: Width) -> Int {
  sequences.sum(sequence => sequence.runs.sum(run => misfit(run, width)?.size() else 0))
}

// Two spellings of a name differ only in their zeros, which add nothing to this.
simd fn checksum(text: [u8]) -> Int { text.sum(byte => Int(byte ^ '0')) }

// Calls `found` with the spellings of each pass, which has several if its other numbers are padded
// in several ways.
fn each_pass(pictures: Sequences, found: fn(Sequences)) {
  var sums = pictures.map(pass => (checksum(pass.before), checksum(pass.after)))
  sums.sort()
  sums.dedup()
  if sums.size == pictures.size {
    for at in 0..pictures.size { found(pictures[at..at + 1]) }
    return
  }

  passes = pictures.group_by(pass => {
    (names.without_padding(pass.before), names.without_padding(pass.after))
  })

  for _, spellings in passes { found(spellings) }
}

// Writes a line for each of the take's problems.
pub fn write(edit out: List<u8>, one: Take) {
  var pictures = List<read Sequence>()
  for sequence in one.sequences {
    if names.is_picture(sequence.after) { pictures.push(sequence) }
  }

  width = usual_width(pictures)
  poses = frames_in(pictures, width)
  span = Run { ..poses[0], last: poses[poses.size - 1].last }
  report(edit out, :missing, one.before, lacking([span], poses), one.after)

  each_pass(pictures, spellings => {
    usual = spellings.find_max_by(spelling => spelling.file_count()) else panic("groups have items")
    if spellings[usual].runs != poses {
      absent = lacking(poses, frames_in(spellings, width))
      report(edit out, :incomplete, spellings[usual].before, absent, spellings[usual].after)
    }

    for index, spelling in spellings {
      odd = spelling.runs.filter_map(run => if index == usual { misfit(run, width) } else { run })
      report(edit out, :padding, spelling.before, odd, spelling.after)
    }
  })
}

fn report(edit out: List<u8>, kind: Kind, before: [u8], frames: [Run], after: [u8]) {
  if frames.is_empty() { return }
  out.extend(kind.label)
  out.extend(": ")
  notation.write_ranges(edit out, before, frames, after)
  out.push('\n')
}
