// Plans a take's new names. Only the frame's digits change, so a file can only ever land on a name
// of its own sequence, and the order from `shifts` keeps those apart.
import ./notation { Sequence }
import ./runs { Frame, Width }
import ./shifts
import ./takes { Take }

// With this limit, the last frame of any listing that fits in memory still has at most 18 digits.
pub type Start = Int where 0 <= it <= 100_000_000_000_000_000

// With no `width`, a take keeps the widest that it has, or grows to fit its last frame.
pub data Style { start: Start = 1, width: Width? = none }

pub data Move { from: List<u8>, to: List<u8> }

// Two files have the same frame under different padding, so they would get the same name.
pub data Clash { first: List<u8>, second: List<u8> }

data File { frame: Frame, width: Width, sequence: Size }

fn name_of(sequence: Sequence, frame: Frame, width: Width) -> List<u8> {
  var name = List<u8>()
  name.reserve(sequence.before.size + runs.max_digits + sequence.after.size)
  name.extend(sequence.before)
  runs.write_frame(edit name, frame, width)
  name.extend(sequence.after)
  name
}

// Returns the files in the order of their frames, or fails if two of them clash.
fn files_of(one: Take) -> List<File> {
  var files = List<File>()
  for index, sequence in one.sequences {
    for run in sequence.runs {
      for frame in run.first..=run.last {
        files.push(File { frame, width: run.width, sequence: index })
      }
    }
  }

  // The sort is stable, so files that clash end up side by side.
  files.sort_by_int(file => file.frame)
  for at in 1..files.size {
    (a, b) = (files[at - 1], files[at])
    if a.frame == b.frame and a.sequence == b.sequence {
      sequence = one.sequences[a.sequence]
      fail Clash {
        first: name_of(sequence, a.frame, a.width),
        second: name_of(sequence, b.frame, b.width),
      }
    }
  }

  files
}

// Passes `move_pose` the moves of each pose that changes, in the order to make them. If it fails
// with a Clash, it has passed on nothing.
pub fn plan<E>(one: Take, style: Style, move_pose: fn([Move]) fails E) {
  files = files_of(one)
  poses = files.chunks_by(file => file.frame)

  // One pose isn't a sequence. Its number may well be a year, or a size.
  if poses.size < 2 { return }

  widest = files.max_by(file => file.width)?.width else panic("the take has poses")
  width = style.width else max(widest, runs.digit_count(style.start + poses.size - 1))
  var moves = List<Move>()
  for shift in shifts.in_safe_order(poses.map(pose => Int(pose[0].frame)), style.start) {
    moves.clear()
    for file in poses[shift.to - style.start] {
      from = name_of(one.sequences[file.sequence], shift.from, file.width)
      to = name_of(one.sequences[file.sequence], shift.to, width)
      if from != to { moves.push(Move { from, to }) }
    }

    if not moves.is_empty() { move_pose(moves) }
  }
}
