// Finds a take's missing frames, incomplete exposure sets and mixed padding, and how it differs
// from its line of a shot list.
import ./fitting { Wanted }
import ./names
import ./notation { Sequence }
import ./runs { Frame, Run, Width, are_spaced, has_frame }
import ./shot_list { Line }
import ./takes { Take }

pub table Kind | label: Str {
  missing      | "missing"        // No pass has these frames.
  extra        | "extra"          // The shot list doesn't have these frames.
  incomplete   | "incomplete"     // This pass lacks frames that another has.
  padding      | "mixed padding"  // These files are padded unlike the rest.
}

// Some of a take's sequences.
type Sequences = [read Sequence]

spec fn is_present(sequences: Sequences, frame: Int) -> Bool {
  any sequence in sequences { has_frame(sequence.runs, frame) }
}

// Returns the frames that are in any of the sequences.
fn frames_in(sequences: Sequences, width: Width) -> List<Run> {
  claim are_spaced(result)
  claim every frame: Int { has_frame(result, frame) == is_present(sequences, frame) }

  var all = List<Run>()
  all.reserve(sequences.sum(sequence => sequence.runs.size))
  for at, sequence in sequences {
    invariant every frame: Int { has_frame(all, frame) == is_present(sequences[..at], frame) }

    all.extend(sequence.runs)
  }

  if not all.is_sorted_by(run => run.first) { all.sort_by_int(run => run.first) }
  join_runs(edit all, width)
  all
}

// Joins the runs that touch or overlap, and gives them all one width.
fn join_runs(edit all: List<Run>, width: Width) {
  proved require all.sorted((a, b) => a.first < b.first)
  claim are_spaced(all)
  claim every frame: Int { has_frame(all, frame) == has_frame(old all, frame) }

  var kept = 0
  for at in 0..all.size {
    // The runs that are kept have just the frames of those that have been read.
    invariant every frame: Int {
      has_frame(all[..kept], frame) == has_frame((old all)[..at], frame)
    }

    invariant every i in at..all.size { all[i] == (old all)[i] }
    invariant every i in at..all.size { kept == 0 or all[kept - 1].first <= all[i].first }

    run = all[at]
    if kept > 0 and run.first <= all[kept - 1].last + 1 {
      all[kept - 1].last = max(all[kept - 1].last, run.last)
    } else {
      all[kept] = Run { ..run, width }
      kept += 1
    }
  }

  all.truncate(kept)
}

// Returns the frames of `whole` that `part` lacks. It may have others too.
fn lacking(whole: [Run], part: [Run]) -> List<Run> {
  proved require are_spaced(whole), are_spaced(part)
  claim every frame: Int {
    has_frame(result, frame) == (has_frame(whole, frame) and not has_frame(part, frame))
  }

  var gaps = List<Run>(), next = 0
  for run in whole {
    var first: Int = run.first
    while part.get(next) is some(present) and present.first <= run.last {
      invariant 0 <= next <= part.size and run.first <= first <= run.last + 1
      invariant every i in 0..next { part[i].last < first }
      invariant every frame: Int {
        has_frame(gaps, frame)
          == (frame < first and has_frame(whole, frame) and not has_frame(part, frame))
      }

      if present.first > first { gaps.push(Run { ..run, first, last: present.first - 1 }) }
      first = max(first, present.last + 1)

      // It may reach into the next run.
      if present.last > run.last { break }
      next += 1
    }

    if first <= run.last { gaps.push(Run { ..run, first }) }
  }

  gaps
}

// Returns the part of a run that padding to `width` would spell differently.
fn misfit(run: Run, width: Width) -> Run? {
  claim if result is some(odd) { odd.width == run.width }
  claim every frame: Frame {
    (result is some(odd) and odd.first <= frame <= odd.last)
      == (run.first <= frame <= run.last
        and zero_padded(frame, run.width) != zero_padded(frame, width))
  } by {
    if max(run.width, width) > 1 { runs.digits_and_powers(frame, max(run.width, width) - 1) }
  }

  if run.width == width { return none }
  last_short = 10.pow(max(run.width, width) - 1) - 1
  if run.first > last_short { none } else { Run { ..run, last: min(run.last, last_short) } }
}

// Returns the padding that fits the most files, and the widest if there's a tie.
fn usual_width(sequences: Sequences) -> Width {
  var widths = List<Width>()
  for sequence in sequences {
    for run in sequence.runs { widths.push_unique(run.width) }
  }

  if widths is [only] { return only }
  widths.min_by(width => (misfit_count(sequences, width), -width))
    else panic("a take has a picture")
}

fn misfit_count(sequences: Sequences, width: Width) -> Int {
  sequences.sum(sequence => sequence.runs.sum(run => misfit(run, width)?.size() else 0))
}

// Two spellings of a name differ only in their zeros, which add nothing to this.
simd fn checksum(text: [u8]) -> Int { text.sum(byte => Int(byte ^ '0')) }

// Calls `found` with the spellings of each pass, which has several if its other numbers are padded
// in several ways.
fn each_pass(pictures: Sequences, found: fn(Sequences)) {
  var sums = pictures.map(pass => (checksum(pass.before), checksum(pass.after)))
  sums.sort()
  sums.dedup()
  if sums.size == pictures.size {
    for at in 0..pictures.size { found(pictures[at..at + 1]) }
    return
  }

  for spellings in grouped_by_pass(pictures) { found(spellings) }
}

fn grouped_by_pass(pictures: Sequences) -> List<List<read Sequence>> {
  claim every spellings in result {
    every spelling in spellings { pictures.has(spelling) }
  }

  pictures
    .group_by(pass => (names.without_padding(pass.before), names.without_padding(pass.after)))
    .values()
}

// Whether any of the take's pictures has the frame.
spec fn has_picture_at(one: Take, frame: Int) -> Bool {
  any sequence in one.sequences {
    names.is_picture(sequence.after) and has_frame(sequence.runs, frame)
  }
}

// A listed take should have its line's frames, and any other take those between two that it has.
spec fn is_due(one: Take, wanted: Wanted?, frame: Int) -> Bool {
  if wanted is some(listed) { return listed.frames.has(frame) }
  (any earlier: Int { earlier < frame and has_picture_at(one, earlier) })
    and (any later: Int { later > frame and has_picture_at(one, later) })
}

// Writes a line for each of the take's problems.
pub fn write(edit out: List<u8>, one: Take, wanted: Wanted? = none) {
  // The missing frames are just those that are due, and that no picture has.
  claim report(kind: :missing) called
  claim before report(_, kind, _, frames, _) {
    kind is not :missing or every frame: Int {
      has_frame(frames, frame) == (is_due(one, wanted, frame) and not has_picture_at(one, frame))
    }
  }

  // The extra frames are just those that a picture has, and that the take's line doesn't list.
  claim wanted is none or report(kind: :extra) called
  claim before report(_, kind, _, frames, _) {
    kind is not :extra
      or wanted is some(listed) and every frame: Int {
        has_frame(frames, frame) == (has_picture_at(one, frame) and not listed.frames.has(frame))
      }
  }

  // Each pass is compared with all the frames that have a picture.
  claim before write_pass(_, _, pictured, _) {
    every frame: Int { has_frame(pictured, frame) == has_picture_at(one, frame) }
  }

  var pictures = List<read Sequence>()
  for at, sequence in one.sequences {
    invariant every frame: Int {
      is_present(pictures, frame) == any done in one.sequences[..at] {
        names.is_picture(done.after) and has_frame(done.runs, frame)
      }
    }

    if names.is_picture(sequence.after) { pictures.push(sequence) }
  }

  width = usual_width(pictures)
  pictured = frames_in(pictures, width)
  if wanted is some(listed) {
    due = listed.frames.as_runs(width)
    report(edit out, :missing, one.before, lacking(due, pictured), one.after)
    report(edit out, :extra, one.before, lacking(pictured, due), one.after)
    for pass in listed.absent_passes { write_no_pass(edit out, pass, one) }
  } else {
    span = Run { ..pictured[0], last: pictured[pictured.size - 1].last }
    prove has_frame(pictured, span.first) and has_frame(pictured, span.last)
    report(edit out, :missing, one.before, lacking([span], pictured), one.after)
  }

  each_pass(pictures, spellings => write_pass(edit out, spellings, pictured, width))
}

// Writes the problems of one pass.
fn write_pass(edit out: List<u8>, spellings: Sequences, pictured: [Run], width: Width) {
  proved require are_spaced(pictured)
  proved require every frame: Int {
    if is_present(spellings, frame) { has_frame(pictured, frame) }
  }

  // A pass is incomplete at just those of the `pictured` frames that it lacks.
  claim report(kind: :incomplete) called or every frame: Int {
    if has_frame(pictured, frame) { is_present(spellings, frame) }
  }

  claim before report(_, kind, _, frames, _) {
    kind is not :incomplete or every frame: Int {
      has_frame(frames, frame) == (has_frame(pictured, frame) and not is_present(spellings, frame))
    }
  }

  usual = spellings.find_max_by(spelling => spelling.file_count()) else panic("groups have items")
  if spellings[usual].runs != pictured {
    absent = lacking(pictured, frames_in(spellings, width))
    report(edit out, :incomplete, spellings[usual].before, absent, spellings[usual].after)
  }

  for index, spelling in spellings {
    odd = spelling.runs.filter_map(run => if index == usual { misfit(run, width) } else { run })
    report(edit out, :padding, spelling.before, odd, spelling.after)
  }
}

fn write_no_pass(edit out: List<u8>, pass: [u8], one: Take) {
  out.extend("no pass: ")
  notation.write_text(edit out, pass)
  out.extend(concat([" in ", one.heading(), "\n"]))
}

// Writes the problem of a line of the shot list that fits no take.
pub fn write_no_take(edit out: List<u8>, line: Line) {
  out.extend("no take: ")
  notation.write_text(edit out, line.name)
  out.push('\n')
}

fn report(edit out: List<u8>, kind: Kind, before: [u8], frames: [Run], after: [u8]) {
  spec line = kind.label + ": " + notation.ranges_text(before, frames, after) + "\n"
  claim out == old out + if frames.is_empty() { [] } else { line }

  if frames.is_empty() { return }
  out.extend(kind.label)
  out.extend(": ")
  notation.write_ranges(edit out, before, frames, after)
  out.push('\n')
}
