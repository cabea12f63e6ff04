// Writes a renumbering as a shell script, for someone to read and then run.

part proofs/script

import ./notation { Sequence }
import ./printer { Form, Printer }
import ./renumbering { Files, Plan }
import ./runs { Frame, Width, digit_count }
import ./shifts { Shift }
import ./takes { Take }

// The listing may be stale, and a disk may ignore case, so the script looks before it moves. It
// looks at all of a pose's files first, so that a refusal doesn't split one. It only acts on a
// signal between poses, and if a move fails, it puts the pose's other files back.
pub const preamble: [u8] = embed "preamble.sh"

// The script as it would be spelled a pose at a time, and with each name in full.

spec fn quoted(sequence: Sequence, frame: Int, width: Int) -> [u8] {
  "'" + in_quotes(sequence.before) + zero_padded(frame, width) + in_quotes(sequence.after) + "'"
}

spec fn in_quotes(text: [u8]) -> [u8] { text.replace("'", `'\''`) }

spec fn is_renamed(file: Files, from: Int, to: Int, width: Int) -> Bool {
  zero_padded(from, file.width) != zero_padded(to, width)
}

spec fn pair(one: Take, file: Files, from: Int, to: Int, width: Int) -> [u8] {
  sequence = one.sequences.get(file.sequence) else return []
  quoted(sequence, from, file.width) + " " + quoted(sequence, to, width)
}

spec fn pairs(one: Take, files: [Files], from: Int, to: Int, width: Int, lead: [u8]) -> [u8] {
  files.flat_map(file => {
    if is_renamed(file, from, to, width) { lead + pair(one, file, from, to, width) } else { [] }
  })
}

// One command moves all of a pose's files that get a new name.
spec fn command(one: Take, files: [Files], from: Int, to: Int, width: Int) -> [u8] {
  opaque

  count = files.count(file => is_renamed(file, from, to, width))
  if count == 0 { return [] }
  "move_pose" + pairs(one, files, from, to, width, if count == 1 { " " } else { " \\\n  " }) + "\n"
}

// The commands for the first `count` poses that move in a stretch.
spec fn stretch_commands(one: Take, plan: Plan, shift: Shift, count: Int) -> [u8] {
  range_list(0, count).flat_map(moved => {
    pose = shift.pose_after(moved)
    command(one, plan.files_at(shift.index), shift.from + pose, shift.to + pose, plan.width)
  })
}

spec fn commands(one: Take, plan: Plan, moved: [Shift]) -> [u8] {
  moved.flat_map(shift => stretch_commands(one, plan, shift, shift.size))
}

// A tidy take has no heading.
spec fn with_heading(one: Take, lines: [u8]) -> [u8] {
  if lines.size == 0 { return [] }
  "\n# " + notation.escaped(one.before + "#" + one.after) + "\n" + lines
}

fn heading(one: Take) -> List<u8> {
  claim result == "\n# " + notation.escaped(one.before + "#" + one.after) + "\n"

  concat(["\n# ", one.heading(), "\n"])
}

// Prints a take's moves, and returns how many files they rename. `form` is scratch space.
pub fn print_take<E>(
  one: Take,
  plan: Plan,
  edit printer: Printer,
  edit form: Form,
  add: fn([u8]) fails E,
) -> Int {
  proved require plan.is_safe_for(one)
  claim if succeeds {
    printer.output() == (old printer).output() + with_heading(one, commands(one, plan, plan.shifts))
  }

  var total = 0
  for at, shift in plan.shifts {
    spec earlier = commands(one, plan, plan.shifts[..at])

    invariant printer.output() == (old printer).output() + with_heading(one, earlier)

    var moved = 0
    while moved < shift.size {
      spec lines = earlier + stretch_commands(one, plan, shift, moved)

      invariant total >= 0 and (total == 0) == (lines.size == 0)
      invariant printer.output() == (old printer).output() + with_heading(one, lines)

      count = set_form(edit form, one, plan, shift, moved)

      // If a pose keeps its names, so do the rest of its stretch.
      if count == 0 { break }

      // The heading goes out with the first pose.
      if total == 0 { printer.print(heading(one), add) }
      copies = printer.print_copies(edit form, add)
      moved += copies
      total += copies * count
    }
  }

  total
}

// Makes the form for a stretch's next poses, and returns how many files of each get a new name.
fn set_form(edit form: Form, one: Take, plan: Plan, shift: Shift, moved: Int) -> Size {
  spec so_far = stretch_commands(one, plan, shift, moved)
  claim if result == 0 {
    stretch_commands(one, plan, shift, shift.size) == so_far
  } else {
    moved + form.count <= shift.size
      and form.copies(form.count).size > 0
      and stretch_commands(one, plan, shift, moved + form.count) == so_far + form.copies(form.count)
  }

  pose = shift.next_pose(moved)
  (from, to, files) = (shift.from + pose, shift.to + pose, plan.files_of(shift))
  count = files.count(file => gets_new_name(file, from, to, plan.width))
  prove count == files.count(file => is_renamed(file, from, to, plan.width))
  if count == 0 {
    prove every later in moved..shift.size {
      command(
        one,
        files,
        shift.from + shift.pose_after(later),
        shift.to + shift.pose_after(later),
        plan.width,
      ).size == 0
    } by {
      all_keep_their_names(one, files, from, to, shift.pose_after(later) - pose, plan.width)
    }

    prove every later in moved..=shift.size { stretch_commands(one, plan, shift, later) == so_far }
    return 0
  }

  form.reset(shift.size - moved, shift.direction())
  add_pose(edit form, one, files, from, to, plan.width, count)
  prove every index in 0..form.count {
    form.copy_at(index) == command(
      one,
      files,
      shift.from + shift.pose_after(moved + index),
      shift.to + shift.pose_after(moved + index),
      plan.width,
    )
  }

  prove every copies in 0..=form.count {
    stretch_commands(one, plan, shift, moved + copies) == so_far + form.copies(copies)
  }

  count
}

fn gets_new_name(file: Files, from: Frame, to: Frame, width: Width) -> Bool {
  claim result == is_renamed(file, from, to, width)

  from != to or (file.width != width and digit_count(from) < max(file.width, width))
}

// Adds the command that moves one pose, of whose files `count` get a new name.
fn add_pose(
  edit form: Form,
  one: Take,
  files: [Files],
  from: Frame,
  to: Frame,
  width: Width,
  count: Size,
) {
  spec step = (old form).direction.step
  proved require from != to or step == 1
  proved require count > 0, count == files.count(file => is_renamed(file, from, to, width))
  proved require every index in 0..form.count { form.copy_at(index).size == 0 }
  claim form.count <= old form.count and form.copy_at(0).size > 0
  claim every index in 0..form.count {
    form.copy_at(index) == command(one, files, from + index * step, to + index * step, width)
  }

  lead = if count == 1 { " " } else { " \\\n  " }
  form.add_text("move_pose")
  for at, file in files {
    invariant form.count <= old form.count and form.direction == old form.direction
    invariant every index in 0..form.count {
      form.copy_at(index)
        == "move_pose"
          + pairs(one, files[..at], from + index * step, to + index * step, width, lead)
    }

    invariant every index in 0..form.count {
      every done in files[..at] {
        is_renamed(done, from + index * step, to + index * step, width)
          == is_renamed(done, from, to, width)
      }
    }

    if not gets_new_name(file, from, to, width) {
      prove every index in 0..form.count {
        not is_renamed(file, from + index * step, to + index * step, width)
      } by {
        keeps_its_name(file, from, to, index, width)
      }

      continue
    }

    form.add_text(lead)
    add_pair(edit form, one, file, from, to, width)
  }

  form.add_text("\n")
  prove every index in 0..form.count {
    form.copy_at(index) == command(one, files, from + index * step, to + index * step, width)
  } by {
    count_same(
      files,
      file => is_renamed(file, from + index * step, to + index * step, width),
      file => is_renamed(file, from, to, width),
    )
    unfold command(one, files, from + index * step, to + index * step, width)
  }
}

inline fn add_pair(edit form: Form, one: Take, file: Files, from: Frame, to: Frame, width: Width) {
  spec step = (old form).direction.step
  proved require is_renamed(file, from, to, width)
  claim form.count <= old form.count and form.direction == old form.direction
  claim every index in 0..form.count {
    (later_from, later_to) = (from + index * step, to + index * step)
    is_renamed(file, later_from, later_to, width)
      and form.copy_at(index)
        == (old form).copy_at(index) + pair(one, file, later_from, later_to, width)
  }

  sequence = one.sequences[file.sequence]
  form.add_text("'")
  add_in_quotes(edit form, sequence.before)
  form.add_frame(from, file.width)
  add_in_quotes(edit form, sequence.after)
  form.add_text("' '")
  add_in_quotes(edit form, sequence.before)
  form.add_frame(to, width)
  add_in_quotes(edit form, sequence.after)
  form.add_text("'")
}

fn add_in_quotes(edit form: Form, text: [u8]) {
  claim form.count == old form.count and form.direction == old form.direction
  claim every index in 0..form.count {
    form.copy_at(index) == (old form).copy_at(index) + in_quotes(text)
  }

  if text.has('\'') { form.add_text(text.replace("'", `'\''`)) } else { form.add_text(text) }
}
