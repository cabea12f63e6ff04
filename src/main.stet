// The command line, and all input and output.
import cli
import io
import ./inference { Position }
import ./inventory { Inventory }
import ./listing
import ./notation

// Folds a listing of picture files, with one name on each line, into numbered sequences.
data Options {
  frame: Position?,  // take the Nth number from the end of each name as the frame
  command: Command,
}

type Command =
  | ranges(file: cli.FileOrDash?)  // print the names as compact ranges
  | expand(file: cli.FileOrDash?)  // turn ranges back into names

Options is cli.Cli { command as "COMMAND" }

type BadLine { number: Int, error: notation.SyntaxError }

// Reads standard input if no file is named.
fn open(file: cli.FileOrDash?) -> io.Reader { io.reader_or_stdin(file?.path()) }

fn read_inventory(file: cli.FileOrDash?, frame: Position?) -> Inventory {
  var input = open(file), scanner = listing.Scanner.new()
  while input.fill(1) > 0 {
    scanner.add(input.buffered())
    input.skip(input.buffered().size)
  }

  inventory.of(scanner.finish(), frame)
}

fn print_ranges(found: Inventory) -> u8 {
  io.with_stdout(add => found.write(add))
  0
}

fn expand(file: cli.FileOrDash?) -> u8 {
  var input = open(file), number = 0
  io.with_stdout(add => {
    while input.read_until('\n') is some(text) {
      number += 1
      if text.is_empty() { continue }
      line = notation.parse(text) catch error { fail BadLine { number, error } }
      line.expand(add)
    }
  })

  0
}

fn run(options: Options) -> u8 {
  match options.command {
    :ranges(file) => print_ranges(read_inventory(file, options.frame))
    :expand(file) => expand(file)
  }
}

fn main() -> u8 {
  options = cli.read<Options>("frameseq") catch e { return cli.report(e) }
  run(options) catch e {
    match e {
      BadLine(line) => io.report(2, "frameseq: line {line.number}: {line.error.message}")
      io.Error(error) => io.report(2, "frameseq: {error}")
    }
  }
}
