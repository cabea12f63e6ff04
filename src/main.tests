// These tests run the real main on a simulated machine. So do those in commands/, which have a file
// for each subject, and share the helpers here.
import server/scenarios { CommandResult, run_command, write_file }
import ./samples { Piece, one_to, spelled }

pub fn with_tool(scene: fn()) {
  scenarios.run(main, autostart: false, files: [("folded", "a[09-10].png\n\nnotes")], scene)
}

// Returns a listing of each pattern at each of its frames. A # stands for the frame.
pub fn frames_of(patterns: [(Str, List<Int>)], width: Size = 4) -> Text {
  patterns
    .flat_map(
      ((pattern, frames)) => frames.map(frame => pattern.replace("#", frame.zero_pad(width)))
    )
    .join("\n")
}

// Runs a command with a shot list.
pub fn run_with_shots(command: Str, shots: Str, input: Str) -> CommandResult {
  write_file("shots", shots)
  run_command("{command} --shots shots", input)
}

// Lists two passes of twelve frames beside `others`, and expects them to be one take, though the
// second has lost frame 2.
pub fn expect_one_take(options: Str, first: Str, second: Str, others: [Str] = []) {
  frames = one_to(12)
  passes = frames_of([(first, frames), (second, frames.filter(frame => frame != 2))])
  input = "{passes}\n{others.join("\n")}"
  takes_found = (1 + others.size).with_noun("take", "takes")
  expect run_command("check {options}", input) == CommandResult {
    exit_code: 1,
    stdout: "incomplete: {second.replace("#", "[0002]")}\n",
    stderr: "1 problem in {takes_found}\n",
  }

  expect run_command("renumber {options}", input) == CommandResult {
    stdout: script.preamble.utf8_lossy(),
    stderr: "0 files to rename in {takes_found}\n",
  }
}

test "input that can't be read ends with 2" with scenarios {
  with_tool(() => {
    expect run_command("expand x")
      == CommandResult { exit_code: 2, stderr: "frameseq: \"x\": no such file or folder\n" }
    expect run_command("expand", input: "a\n[2-1]\n") == CommandResult {
      exit_code: 2,
      stdout: "a\n",
      stderr: "frameseq: line 2: a range ends before it starts\n",
    }
  })
}

test "empty lines are skipped, and any other byte is part of a name" with scenarios {
  input = "\n\na1.jpg\n\n \na2.jpg\r\n\r\nb"
  with_tool(() => {
    expect run_command("ranges", input)
      == CommandResult { stdout: "a[1].jpg\na[2].jpg\\x0d\n\\x0d\n \nb\n" }
    expect run_command("check", "\n".repeat(100))
      == CommandResult { stderr: "0 problems in 0 takes\n" }
  })
}

const cr_lf_message =
  "frameseq: the listing has CR LF line ends, so take out its carriage returns\n"

test "check and renumber refuse a listing with CR LF line ends" with scenarios {
  input = "sh010_0001.JPG\r\nsh010_0003.JPG\r\n"
  with_tool(() => {
    for command in ["check", "renumber"] {
      expect run_command(command, input) == CommandResult { exit_code: 2, stderr: cr_lf_message }
    }

    expect run_command("expand", run_command("ranges", input).stdout)
      == CommandResult { stdout: input }
  })
}

// After a carriage return, the digit of .cr2 or .3fr can be taken for the frame.
table Ending | text: Str    | is_refused: Bool {
  jpg        | ".jpg"       | false
  jpg_cr     | ".JPG\r"     | true
  cr2_cr     | ".cr2\r"     | true
  cr4_cr     | ".cr4\r"     | false
  cr1_cr     | ".cr1\r"     | false
  fr_cr      | ".3fr\r"     | true
  sidecar_cr | ".jpg.xmp\r" | false
  icon       | "Icon\r"     | false
  no_dot     | "jpg\r"      | false
  inner_cr   | ".jpg\r.jpg" | false
}

test "a listing is refused just when a name ends in a picture's extension and a carriage return" (
  drawn: List<(List<Piece<12>>, Ending)>,
) with scenarios {
  pieces = ["sh", "key", "é", "a", "_", "/", "1", "2", "20", ".", "\r", " "]
  stems = drawn.map(one => spelled(pieces, one.0.first_items(6)))
  listed = List.filled_by(drawn.size, at => (stems[at] + "_" + drawn[at].1.text, drawn[at].1))
  harmless = listed.filter(one => not one.1.is_refused).map(one => "{one.0}\n").join("")
  with_tool(() => {
    for command in ["check", "renumber", "check --frame 2"] {
      expect run_command(command, harmless).exit_code != 2
      for (name, _) in listed.filter(one => one.1.is_refused).first_items(3) {
        expect run_command(command, harmless + name)
          == CommandResult { exit_code: 2, stderr: cr_lf_message }
      }
    }
  })
}
