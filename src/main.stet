// The command line, and all output.
import cli
import io
import tasks
import ./fitting
import ./hints { Hints, Word }
import ./inference { ExposurePosition, Position }
import ./inventory { Inventory }
import ./notation
import ./printer { Form, Printer }
import ./problems
import ./reading
import ./refusals
import ./renumbering { Style }
import ./runs
import ./script
import ./shot_list
import ./spread
import ./takes { Takes }

// Folds a listing of picture files, with one name on each line, into numbered sequences.
data Options {
  frame: Position?,             // take the Nth number from the end of each name as the frame
  exposure: ExposurePosition?,  // take the Nth number from the end as the exposure, or none for 0
  pass: List<Word>,             // a word that names a lighting pass, such as key or fill
  shots: cli.File?,             // a list of what was meant to be shot, for check and renumber
  command: Command,
} where frame is none or frame != exposure, "--frame and --exposure pick the same number"

type Command =
  | ranges(file: cli.FileOrDash?)  // print the names as compact ranges
  | expand(file: cli.FileOrDash?)  // turn ranges back into names
  | check(file: cli.FileOrDash?)  // list missing frames, incomplete poses and mixed padding
  | renumber(file: cli.FileOrDash?, Renumber)  // print a shell script that tidies the numbers

data Renumber {
  start: renumbering.Start?,  // the first frame of each take, which is 1 by default
  width: runs.Width?,         // pad each frame to N digits
}

Renumber is cli.Cli

Options is cli.Cli {
  pass as "--pass WORD", shots as "--shots FILE", command as "COMMAND"
}

// The cores work on this many takes at once, and then those are printed.
pub const takes_per_batch = 256

// A batch's problems are held until they're printed, and every listed frame may be among them.
const listed_frames_per_batch = 5_000_000

type BadLine { number: Int, error: notation.SyntaxError }
type BadListing { reasons: List<Text> }

fn read_inventory(file: cli.FileOrDash?, options: Options) -> Inventory {
  inventory.of(reading.tallies_of(file?.path(), options.frame), options.frame, options.exposure)
}

fn read_shot_list(options: Options) -> List<shot_list.Line>? {
  file = try options.shots
  shot_list.parse(io.reader(file.path()).read_all())
}

fn read_takes(file: cli.FileOrDash?, options: Options) -> Takes {
  found = read_inventory(file, options)
  reasons = refusals.of_listing(found, options.pass)
  if not reasons.is_empty() { fail BadListing { reasons } }

  hints = Hints { frame: options.frame, exposure: options.exposure, pass_words: options.pass }
  takes.of(found, hints)
}

// Ends the program without freeing the sequences one by one, which would take up to a tenth of the
// run.
fn finish(exit_code: u8) -> never { tasks.quit(exit_code) }

fn print_ranges(found: Inventory) -> u8 {
  io.with_stdout(add => found.write(add))
  finish(0)
}

fn expand(file: cli.FileOrDash?) -> u8 {
  var input = io.reader_or_stdin(file?.path()), out = Printer.new(), form = Form.new(), number = 0
  io.with_stdout(add => {
    while input.read_until('\n') is some(text) {
      number += 1
      line = notation.parse(text) catch error {
        out.flush(add)
        fail BadLine { number, error }
      }

      if not text.is_empty() { line.print(edit out, edit form, add) }

      // Nothing is held back while we wait for more input.
      if not input.buffered().has('\n') { out.flush(add) }
    }
  })

  0
}

fn check(found: Takes, shots: [shot_list.Line]) -> u8 {
  fitted = fitting.of(found.takes, shots)
  most_frames = fitted.fits.filter_map(fit => fit.wanted?.frames.count()).max() else 1
  var count = fitted.unfit.size
  io.with_stdout(add => {
    for batch in fitted.fits.chunks(listed_frames_per_batch.ceil_div(most_frames)) {
      spread.write_each(
        batch,
        (fit, edit out) => problems.write(edit out, fit.one, fit.wanted),
        lines => {
          add(lines)
          count += lines.count(byte => byte == '\n')
        },
      )
    }

    spread.write_each(fitted.unfit, (line, edit out) => problems.write_no_take(edit out, line), add)
  })

  summarize(count.with_noun("problem", "problems"), found)
  finish(if count == 0 { 0 } else { 1 })
}

fn renumber(found: Takes, shots: [shot_list.Line]?, style: Style) -> u8 {
  var fitted = fitting.of(found.takes, shots else [])
  if shots is not none { fitted.fits.retain(fit => fit.wanted is not none) }

  var count = 0, has_refusal = false, out = Printer.new(), form = Form.new()
  io.with_stdout(add => {
    out.print(script.preamble, add)
    for batch in fitted.fits.chunks(takes_per_batch) {
      for index, outcome in refusals.outcomes_of(batch, style) {
        one = batch[index].one
        match outcome {
          :planned(plan) => count += script.print_take(one, plan, edit out, edit form, add)
          :refused(reasons) => {
            has_refusal = true
            out.flush(add)
            for reason in reasons { io.print_error("frameseq: {reason}") }
          }
        }
      }
    }

    out.flush(add)
  })

  for line in fitted.unfit { io.print_error("frameseq: {refusals.no_take(line)}") }

  summarize("{count.with_noun("file", "files")} to rename", found)
  finish(if has_refusal or not fitted.unfit.is_empty() { 1 } else { 0 })
}

fn summarize(outcome: Str, found: Takes) {
  var summary = "{outcome} in {found.takes.size.with_noun("take", "takes")}"
  if found.other_file_count > 0 {
    others = found.other_file_count.with_noun("name that isn't", "names that aren't")
    summary.add(", leaving out {others} in a sequence of pictures")
  }

  io.print_error(summary)
}

fn run(options: Options) -> u8 {
  match options.command {
    :ranges(file) => print_ranges(read_inventory(file, options))
    :expand(file) => expand(file)
    :check(file) => {
      shots = read_shot_list(options) else []
      check(read_takes(file, options), shots)
    }
    :renumber(file, how) => {
      if how.start is not none and options.shots is not none {
        return cli.report(cli.invalid("frameseq", "--start can't be given with --shots"))
      }

      shots = read_shot_list(options)
      renumber(read_takes(file, options), shots, Style {
        start: how.start else 1,
        width: how.width,
      })
    }
  }
}

fn main() -> u8 {
  options = cli.read<Options>("frameseq") catch e { return cli.report(e) }
  run(options) catch e {
    match e {
      BadLine(line) => io.report(2, "frameseq: line {line.number}: {line.error.message}")
      shot_list.BadLine(line) => {
        io.report(2, "frameseq: line {line.number} of the shot list: {line.mistake.message}")
      }
      BadListing(listing) => {
        for reason in listing.reasons { io.print_error("frameseq: {reason}") }
        2
      }
      io.Error(error) => io.report(2, "frameseq: {error}")
    }
  }
}
