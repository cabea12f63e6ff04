// Writes a renumbering as a shell script, for someone to read and then run.
import ./notation
import ./renumbering { Move }
import ./takes { Take }

// The listing may be stale, and a disk may ignore case, so the script looks before it moves. It
// looks at all of a pose's files first, so that a refusal doesn't split one.
pub const preamble: [u8] = embed "preamble.sh"

pub fn write_heading(edit out: List<u8>, one: Take) {
  out.extend("\n# ")
  notation.write_text(edit out, concat([one.before, "#", one.after]))
  out.push('\n')
}

pub fn write_pose(edit out: List<u8>, moves: [Move]) {
  out.extend("move_pose")
  for move in moves {
    out.extend(if moves.size == 1 { " " } else { " \\\n  " })
    write_quoted(edit out, move.from)
    out.push(' ')
    write_quoted(edit out, move.to)
  }

  out.push('\n')
}

fn write_quoted(edit out: List<u8>, name: [u8]) {
  out.push('\'')
  if name.has('\'') { out.extend(name.replace("'", `'\''`)) } else { out.extend(name) }
  out.push('\'')
}
