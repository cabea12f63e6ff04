// These tests run the real main on a simulated machine. So do those in commands/, which have a file
// for each subject, and share the helpers here.
import server/scenarios { CommandResult, run_command, write_file }
import ./names
import ./samples { Piece, Small, grid, listing_of, one_to, padded, spelled }

pub fn with_tool(scene: fn()) {
  scenarios.run(main, autostart: false, files: [("folded", "a[09-10].png\n\nnotes")], scene)
}

// Returns a listing of each pattern at each of its frames. A # stands for the frame.
pub fn frames_of(patterns: [(Str, List<Int>)], width: Size = 4) -> Text {
  patterns
    .flat_map(
      ((pattern, frames)) => frames.map(frame => pattern.replace("#", frame.zero_pad(width)))
    )
    .join("\n")
}

// Runs a command with a shot list.
pub fn run_with_shots(command: Str, shots: Str, input: Str) -> CommandResult {
  write_file("shots", shots)
  run_command("{command} --shots shots", input)
}

// Lists two passes of twelve frames beside `others`, and expects them to be one take, though the
// second has lost frame 2.
pub fn expect_one_take(options: Str, first: Str, second: Str, others: [Str] = []) {
  frames = one_to(12)
  passes = frames_of([(first, frames), (second, frames.filter(frame => frame != 2))])
  input = "{passes}\n{others.join("\n")}"
  takes_found = (1 + others.size).with_noun("take", "takes")
  expect run_command("check {options}", input) == CommandResult {
    exit_code: 1,
    stdout: "incomplete: {second.replace("#", "[0002]")}\n",
    stderr: "1 problem in {takes_found}\n",
  }

  expect run_command("renumber {options}", input) == CommandResult {
    stdout: script.preamble.utf8_lossy(),
    stderr: "0 files to rename in {takes_found}\n",
  }
}

test "input that can't be read ends with 2" with scenarios {
  with_tool(() => {
    expect run_command("expand x")
      == CommandResult { exit_code: 2, stderr: "frameseq: \"x\": no such file or folder\n" }
    expect run_command("expand", input: "a\n[2-1]\n") == CommandResult {
      exit_code: 2,
      stdout: "a\n",
      stderr: "frameseq: line 2: a range ends before it starts\n",
    }
  })
}

test "empty lines are skipped, and any other byte is part of a name" with scenarios {
  input = "\n\na1.jpg\n\n \na2.jpg\r\n\r\nb"
  with_tool(() => {
    expect run_command("ranges", input)
      == CommandResult { stdout: "a[1].jpg\na[2].jpg\\x0d\n\\x0d\n \nb\n" }
    expect run_command("check", "\n".repeat(100))
      == CommandResult { stderr: "0 problems in 0 takes\n" }
  })
}

test "each of many takes gets its own moves, whichever others are refused" with scenarios {
  var input = "", moves = "", clashes = ""
  count = takes_per_batch + 20
  for index in 0..count {
    shot = "sh{index.zero_pad(3)}_"
    last = 3 + index % 7
    input.add("{shot}1.jpg\n{shot}{last}.jpg\n")
    if index % 130 == 5 {
      input.add("{shot}01.jpg\n")
      clashes.add("frameseq: {shot}1.jpg and {shot}01.jpg are the same frame, ")
      clashes.add("so their take is left alone\n")
    } else {
      moves.add("\n# {shot}#.jpg\nmove_pose '{shot}{last}.jpg' '{shot}2.jpg'\n")
    }
  }

  with_tool(() => {
    expect run_command("renumber", input) == CommandResult {
      exit_code: 1,
      stdout: script.preamble.utf8_lossy() + moves,
      stderr: clashes + "{count - 3} files to rename in {count} takes\n",
    }
  })
}

test "an option can say that a small number after light is a frame" with scenarios {
  input = "light_1.jpg\nlight_3.jpg\n"
  with_tool(() => {
    expect run_command("check", input) == CommandResult {
      stderr: "0 problems in 0 takes, leaving out 2 names that aren't in a sequence of pictures\n",
    }

    for (option, name) in [
      ("--frame 1", "light"),
      ("--exposure 0", "light"),
      ("--pass Light", "*"),
    ] {
      expect run_command("check {option}", input) == CommandResult {
        exit_code: 1,
        stdout: "missing: {name}_[2].jpg\n",
        stderr: "1 problem in 1 take\n",
      }
    }
  })
}

test "the number that --exposure picks isn't taken for the frame" with scenarios {
  input = "a_1_1.jpg\na_1_2.jpg\na_1_3.jpg\na_2_1.jpg\na_2_3.jpg"
  with_tool(() => {
    expect run_command("renumber --exposure 1", input) == CommandResult {
      stdout: script.preamble.utf8_lossy(),
      stderr: "0 files to rename in 1 take\n",
    }

    expect run_command("check --exposure 1", input).stdout == "incomplete: a_[2]_2.jpg\n"
    expect run_command("ranges --exposure 1", input).stdout
      == "a_[1-2]_1.jpg\na_[1]_2.jpg\na_[1-2]_3.jpg\n"
    expect run_command("renumber --frame 1 --exposure 1", input).exit_code == 2
  })
}

type Place = Int where 1 <= it <= 2

// Returns the numbers of a name, from the end.
fn numbers_in(name: Str) -> List<List<u8>> {
  names.parts_of(name).numbers.reversed().map(number => copy number)
}

test "whatever the numbers, --exposure keeps its own and leaves the other for the frame" (
  drawn: List<(Small, Small)>,
  place: Place,
) with scenarios {
  with_tool(() => {
    for pattern in ["a_A_B.jpg", "A_XB.jpg", "7/light_A_B.jpg"] {
      input = drawn.map(((a, b)) => pattern.replace("A", "{a}").replace("B", "{b}")).join("\n")
      found = run_command("renumber --start 20 --exposure {place}", input)
      moves =
        found.stdout[script.preamble.size..].split('\'').filter(word => word.ends_with(".jpg"))
      for move in moves.chunks(2) {
        expect numbers_in(move[0])[place - 1] == numbers_in(move[1])[place - 1]
      }

      expect found
        == run_command("renumber --start 20 --exposure {place} --frame {3 - place}", input)
    }
  })
}

test "--exposure doesn't turn a shot's number into the frame" with scenarios {
  with_tool(() => {
    expect run_command("renumber --exposure 1", "sh010_0001.jpg\nsh020_0001.jpg") == CommandResult {
      stdout: script.preamble.utf8_lossy(),
      stderr: "0 files to rename in 0 takes, "
        + "leaving out 2 names that aren't in a sequence of pictures\n",
    }
  })
}

test "shot, take and version numbers aren't renumbered" with scenarios {
  input = """
    boards/sh010.jpg
    boards/sh020.jpg
    boards/sh030.jpg
    paint/sh010_v002.psd
    paint/sh010_v005.psd
    thumbs/sh010_t01.jpg
    thumbs/sh010_t03.jpg
    vfx/sh0010.png
    vfx/sh0020.png
    sh010_t01_X1_0001.jpg
    sh010_t01_X1_0003.jpg
    """
  with_tool(() => {
    expect run_command("renumber", input) == CommandResult {
      stdout: script.preamble.utf8_lossy()
        + "\n# sh010_t01_X*_#.jpg\nmove_pose 'sh010_t01_X1_0003.jpg' 'sh010_t01_X1_0002.jpg'\n",
      stderr: "1 file to rename in 1 take, "
        + "leaving out 9 names that aren't in a sequence of pictures\n",
    }
  })
}

test "check calls no shot missing, though a frame may follow a shot or take word" with scenarios {
  boards = "boards/sh010.jpg\nboards/sh020.jpg\n"
  input = "Icon\r\n{boards}shot0001.jpg\nshot0003.jpg\n"
    + [1, 2, 3, 4, 6, 7, 8, 9, 10, 11].map(frame => "take_{frame.zero_pad(2)}.jpg\n").join("")
  with_tool(() => {
    expect run_command("check", input) == CommandResult {
      exit_code: 1,
      stdout: "missing: shot[0002].jpg\nmissing: take_[05].jpg\n",
      stderr: "2 problems in 2 takes, leaving out 3 names that aren't in a sequence of pictures\n",
    }

    expect run_command("check --frame 1", "sh010_t01.jpg\nsh010_t03.jpg\n") == CommandResult {
      exit_code: 1,
      stdout: "missing: sh010_t[02].jpg\n",
      stderr: "1 problem in 1 take\n",
    }

    expect run_command("ranges", boards) == CommandResult { stdout: "boards/sh[010,020].jpg\n" }
  })
}

const cr_lf_message =
  "frameseq: the listing has CR LF line ends, so take out its carriage returns\n"

test "check and renumber refuse a listing with CR LF line ends" with scenarios {
  input = "sh010_0001.JPG\r\nsh010_0003.JPG\r\n"
  with_tool(() => {
    for command in ["check", "renumber"] {
      expect run_command(command, input) == CommandResult { exit_code: 2, stderr: cr_lf_message }
    }

    expect run_command("expand", run_command("ranges", input).stdout)
      == CommandResult { stdout: input }
  })
}

// After a carriage return, the digit of .cr2 or .3fr can be taken for the frame.
table Ending | text: Str    | is_refused: Bool {
  jpg        | ".jpg"       | false
  jpg_cr     | ".JPG\r"     | true
  cr2_cr     | ".cr2\r"     | true
  cr4_cr     | ".cr4\r"     | false
  cr1_cr     | ".cr1\r"     | false
  fr_cr      | ".3fr\r"     | true
  sidecar_cr | ".jpg.xmp\r" | false
  icon       | "Icon\r"     | false
  no_dot     | "jpg\r"      | false
  inner_cr   | ".jpg\r.jpg" | false
}

test "a listing is refused just when a name ends in a picture's extension and a carriage return" (
  drawn: List<(List<Piece<12>>, Ending)>,
) with scenarios {
  pieces = ["sh", "key", "é", "a", "_", "/", "1", "2", "20", ".", "\r", " "]
  stems = drawn.map(one => spelled(pieces, one.0.first_items(6)))
  listed = List.filled_by(drawn.size, at => (stems[at] + "_" + drawn[at].1.text, drawn[at].1))
  harmless = listed.filter(one => not one.1.is_refused).map(one => "{one.0}\n").join("")
  with_tool(() => {
    for command in ["check", "renumber", "check --frame 2"] {
      expect run_command(command, harmless).exit_code != 2
      for (name, _) in listed.filter(one => one.1.is_refused).first_items(3) {
        expect run_command(command, harmless + name)
          == CommandResult { exit_code: 2, stderr: cr_lf_message }
      }
    }
  })
}

test "each episode is a take of its own, but e may still mark an exposure" with scenarios {
  input = frames_of([
    ("E1/sh020_#.jpg", [1, 2, 3]),
    ("E2/sh020_#.jpg", [1, 2]),
    ("s01e01_sh010_t01_X1_#.jpg", [1, 2, 3, 4]),
    ("s01e02_sh010_t01_X1_#.jpg", [1, 3]),
    ("sh030/e01/sh030_#.jpg", [1, 2, 3]),
    ("sh030/e02/sh030_#.jpg", [1, 2]),
  ])
  with_tool(() => {
    expect run_command("check", input) == CommandResult {
      exit_code: 1,
      stdout: """
        incomplete: E2/sh020_[0003].jpg
        missing: s01e02_sh010_t01_X*_[0002].jpg
        incomplete: sh030/e02/sh030_[0003].jpg

        """,
      stderr: "3 problems in 4 takes\n",
    }
  })
}

test "a shot list puts one episode on twos, and leaves the other" with scenarios {
  input = frames_of([("E01_sh010_X1_#.jpg", [1, 2, 3]), ("E02_sh010_X1_#.jpg", [1, 2, 3])])
  with_tool(() => {
    expect run_with_shots("renumber", "E01_sh010 1-3\nE02_sh010 1-6x2\n", input) == CommandResult {
      stdout: script.preamble.utf8_lossy()
        + "\n# E02_sh010_X*_#.jpg\n"
        + "move_pose 'E02_sh010_X1_0003.jpg' 'E02_sh010_X1_0005.jpg'\n"
        + "move_pose 'E02_sh010_X1_0002.jpg' 'E02_sh010_X1_0003.jpg'\n",
      stderr: "2 files to rename in 2 takes\n",
    }
  })
}

test "--exposure can say that what looks like an episode is an exposure" with scenarios {
  with_tool(() => expect_one_take("--exposure 3", "E01/sh010_#.jpg", "E02/sh010_#.jpg"))
}

// W is a word, and E its number. N is the pass's name. A frame doesn't count as the shot, so the
// options under `unless`, which change the frame, give the opposite of `is_before_shot`.
table EpisodeLayout | text: Str            | is_before_shot: Bool | unless: Str {
  season            | "s01WE_sh010_N_#"    | true                 | "--frame 2"
  folders           | "W_E/N/Shot-7/#"     | true                 | ""
  touching          | "WEsh010_N_#"        | true                 | "--frame 2"
  after_take        | "t1_N_W_E_SH010_#"   | true                 | "--frame 2"
  repeated          | "E/WE_sh010_N_#"     | true                 | "--frame 2"
  after_frame       | "shot_#_WE_sh010_N"  | true                 | "--frame 2,--exposure 3"
  no_frame          | "N/WE_sh010"         | true                 | ""
  after_shot        | "sh010/WE/sh010_N_#" | false                | ""
  shot_is_frame     | "WE_N_shot_#"        | false                | "--frame 2,--exposure 1"
  no_shot           | "WE_sc010_fish7_N_#" | false                | ""
}

data Episode { number: Small, width: Place, lost_frame: Small }

fn Episode.listing(self, layout: EpisodeLayout) -> Text {
  pattern = layout.text.replace("E", @number.zero_pad(@width)) + ".jpg"
  frames = one_to(12).filter(frame => frame != @lost_frame)
  listed = frames_of([(pattern, frames)])
  ["fox", "owl"].map(name => listed.replace("N", name)).join("\n")
}

fn expect_e_like_its_twin(episodes: [Episode], layout: EpisodeLayout, word: Str) {
  input = episodes.map(episode => episode.listing(layout)).join("\n")
  has_two_digits = episodes.all(episode => episode.width == 2 or episode.number >= 10)
  for options in ["", "--exposure 0", "--exposure 1", "--exposure 3", "--frame 2", "--pass fox"] {
    is_opposite = options != "" and layout.unless.contains(options)
    twin = if has_two_digits and layout.is_before_shot != is_opposite { "EP" } else { "EX" }
    expected = run_command("check {options}", input.replace("W", twin))
    expect run_command("check {options}", input.replace("W", word))
      == CommandResult { ..expected, stdout: expected.stdout.replace(twin, word) }
  }
}

test "e counts as ep does if it has two digits and comes before the shot, or else as ex does" (
  drawn: List<Episode>,
  layout: EpisodeLayout,
  is_capital: Bool,
) with scenarios {
  word = if is_capital { "E" } else { "e" }
  with_tool(() => expect_e_like_its_twin(drawn.first_items(3), layout, word))
}

test "e is read rightly in every layout, with one to three episodes" with scenarios {
  with_tool(() => {
    for layout in EpisodeLayout.all {
      episodes = [10, 12, 3].map(number => Episode { number, width: 1, lost_frame: 2 })
      for count in 1..=3 { expect_e_like_its_twin(episodes[..count], layout, "e") }
    }
  })
}

test "a tenth light doesn't hide a lost pose, though lights alone are still frames" with scenarios {
  poses = padded(one_to(11).filter(frame => frame != 5), 4)
  lights = listing_of(grid("sh010_B_light_A.jpg", padded(one_to(10), 2), poses)).into_text_lossy()
  frames = frames_of([("fox_1080_light_#.jpg", one_to(11).filter(frame => frame != 4))], width: 2)
  with_tool(() => {
    expect run_command("check", "{frames}\n{lights}") == CommandResult {
      exit_code: 1,
      stdout: "missing: fox_1080_light_[04].jpg\nmissing: sh010_[0005]_light_*.jpg\n",
      stderr: "2 problems in 2 takes\n",
    }

    expect run_command("ranges", lights).stdout.lines()[0]
      == "sh010_[0001-0004,0006-0011]_light_01.jpg"
    expect run_command("ranges --frame 1", lights).stdout.lines()[0]
      == "sh010_0001_light_[01-10].jpg"
  })
}

test "a tenth take isn't renumbered" with scenarios {
  listed = grid("sh010_B_take_A.jpg", padded(one_to(9) + [12], 2), padded(one_to(10), 4))
  with_tool(() => {
    expect run_command("renumber", listing_of(listed).into_text_lossy()) == CommandResult {
      stdout: script.preamble.utf8_lossy(),
      stderr: "0 files to rename in 10 takes\n",
    }
  })
}
