// Writes a renumbering as a shell script, for someone to read and then run.
import ./notation
import ./printer { Form, Printer }
import ./renumbering { Files, Plan }
import ./runs { Frame, Width, digit_count }
import ./takes { Take }

// The listing may be stale, and a disk may ignore case, so the script looks before it moves. It
// looks at all of a pose's files first, so that a refusal doesn't split one.
pub const preamble: [u8] = embed "preamble.sh"

fn heading(one: Take) -> List<u8> {
  var line = copy "\n# ".bytes
  notation.write_text(edit line, concat([one.before, "#", one.after]))
  line.push('\n')
  line
}

// Prints a take's moves, and returns how many files they rename. `form` is scratch space.
pub fn print_take<E>(
  one: Take,
  plan: Plan,
  edit printer: Printer,
  edit form: Form,
  add: fn([u8]) fails E,
) -> Int {
  var total = 0
  for shift in plan.shifts {
    var moved = 0
    while moved < shift.size {
      pose = shift.next_pose(moved)
      form.reset(shift.size - moved, shift.direction())
      count = add_pose(
        edit form,
        one,
        plan.files_of(shift),
        shift.from + pose,
        shift.to + pose,
        plan.width,
      )

      // If a pose keeps its names, so do the higher ones of its stretch.
      if count == 0 { break }

      // The heading goes out with the first pose, so a tidy take has none.
      if total == 0 { printer.print(heading(one), add) }
      copies = printer.print_copies(edit form, add)
      moved += copies
      total += copies * count
    }
  }

  total
}

fn gets_new_name(file: Files, from: Frame, to: Frame, width: Width) -> Bool {
  from != to or (file.width != width and digit_count(from) < max(file.width, width))
}

// Adds the command that moves one pose, and returns how many of its files get a new name.
fn add_pose(
  edit form: Form,
  one: Take,
  files: [Files],
  from: Frame,
  to: Frame,
  width: Width,
) -> Size {
  count = files.count(file => gets_new_name(file, from, to, width))
  if count == 0 { return 0 }

  form.add_text("move_pose")
  for file in files {
    if not gets_new_name(file, from, to, width) { continue }
    sequence = one.sequences[file.sequence]
    form.add_text(if count == 1 { " '" } else { " \\\n  '" })
    add_in_quotes(edit form, sequence.before)
    form.add_frame(from, file.width)
    add_in_quotes(edit form, sequence.after)
    form.add_text("' '")
    add_in_quotes(edit form, sequence.before)
    form.add_frame(to, width)
    add_in_quotes(edit form, sequence.after)
    form.add_text("'")
  }

  form.add_text("\n")
  count
}

fn add_in_quotes(edit form: Form, text: [u8]) {
  if text.has('\'') { form.add_text(text.replace("'", `'\''`)) } else { form.add_text(text) }
}
