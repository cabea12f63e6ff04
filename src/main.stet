// The command line, and all input and output.
import cli
import io
import ./notation

// Folds a listing of picture files, with one name on each line, into numbered sequences.
data Options { command: Command }

type Command =
  | expand(file: cli.FileOrDash?)  // turn ranges back into names

Options is cli.Cli { command as "COMMAND" }

type BadLine { number: Int, error: notation.SyntaxError }

// Reads standard input if no file is named.
fn open(file: cli.FileOrDash?) -> io.Reader { io.reader_or_stdin(file?.path()) }

fn expand(file: cli.FileOrDash?) -> u8 {
  var input = open(file), number = 0
  io.with_stdout(add => {
    while input.read_until('\n') is some(text) {
      number += 1
      if text.is_empty() { continue }
      line = notation.parse(text) catch error { fail BadLine { number, error } }
      line.expand(add)
    }
  })

  0
}

fn run(command: Command) -> u8 {
  match command {
    :expand(file) => expand(file)
  }
}

fn main() -> u8 {
  options = cli.read<Options>("frameseq") catch e { return cli.report(e) }
  run(options.command) catch e {
    match e {
      BadLine(line) => io.report(2, "frameseq: line {line.number}: {line.error.message}")
      io.Error(error) => io.report(2, "frameseq: {error}")
    }
  }
}
