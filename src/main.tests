// These tests run the real main on a simulated machine.
import server/scenarios { CommandResult, run_command, write_file }
import ./names
import ./samples { Piece, Small, grid, listing_of, one_to, padded, spelled }

fn with_tool(scene: fn()) {
  scenarios.run(main, autostart: false, files: [("folded", "a[09-10].png\n\nnotes")], scene)
}

test "expand reads a file or standard input" with scenarios {
  with_tool(() => {
    expect run_command("expand folded") == CommandResult { stdout: "a09.png\na10.png\nnotes\n" }
    expect run_command("expand", input: "[1-2]\n") == CommandResult { stdout: "1\n2\n" }
    expect run_command("expand -", input: "") == CommandResult {}
  })
}

test "expand reads a range with a step, if it ends on one" with scenarios {
  with_tool(() => {
    expect run_command("expand", input: "a[06-12x2]\n[1-8x2]\n") == CommandResult {
      exit_code: 2,
      stdout: "a06\na08\na10\na12\n",
      stderr: "frameseq: line 2: a range has to end on one of its steps\n",
    }
  })
}

test "input that can't be read ends with 2" with scenarios {
  with_tool(() => {
    expect run_command("expand x")
      == CommandResult { exit_code: 2, stderr: "frameseq: \"x\": no such file or folder\n" }
    expect run_command("expand", input: "a\n[2-1]\n") == CommandResult {
      exit_code: 2,
      stdout: "a\n",
      stderr: "frameseq: line 2: a range ends before it starts\n",
    }
  })
}

test "ranges infers the frame, unless it's told" with scenarios {
  input = "1_5.jpg\n2_5.jpg\nnotes"
  with_tool(() => {
    expect run_command("ranges", input) == CommandResult { stdout: "[1-2]_5.jpg\nnotes\n" }
    expect run_command("ranges --frame 1", input)
      == CommandResult { stdout: "1_[5].jpg\n2_[5].jpg\nnotes\n" }
    expect run_command("ranges --frame 0", input).exit_code == 2
    expect run_command("ranges") == CommandResult {}
  })
}

test "empty lines are skipped, and any other byte is part of a name" with scenarios {
  input = "\n\na1.jpg\n\n \na2.jpg\r\n\r\nb"
  with_tool(() => {
    expect run_command("ranges", input)
      == CommandResult { stdout: "a[1].jpg\na[2].jpg\\x0d\n\\x0d\n \nb\n" }
    expect run_command("check", "\n".repeat(100))
      == CommandResult { stderr: "0 problems in 0 takes\n" }
  })
}

test "check ends with 1 if it finds a problem" with scenarios {
  input = "key_1.jpg\nkey_2.jpg\nfill_1.jpg\nnotes\n"
  left_out = "leaving out 1 name that isn't in a sequence of pictures"
  with_tool(() => {
    expect run_command("check", input)
      == CommandResult { stderr: "0 problems in 2 takes, {left_out}\n" }
    expect run_command("check --pass key --pass fill", input) == CommandResult {
      exit_code: 1,
      stdout: "incomplete: fill_[2].jpg\n",
      stderr: "1 problem in 1 take, {left_out}\n",
    }

    expect run_command("check --exposure 0", "X1_1.jpg\nX1_2.jpg\nX2_1.jpg")
      == CommandResult { stderr: "0 problems in 2 takes\n" }
  })
}

test "renumber prints a script, and leaves out a take with a clash" with scenarios {
  preamble = script.preamble.utf8_lossy()
  with_tool(() => {
    expect run_command("renumber --start 0 --width 2", "X1_00.jpg\nX1_5.jpg\nX2_5.jpg")
      == CommandResult {
        stdout: preamble
          + "\n# X*_#.jpg\nmove_pose \\\n  'X1_5.jpg' 'X1_01.jpg' \\\n  'X2_5.jpg' 'X2_01.jpg'\n",
        stderr: "2 files to rename in 1 take\n",
      }

    expect run_command("renumber", "a1.jpg\na01.jpg\na5.jpg\nb1.jpg\nb3.jpg") == CommandResult {
      exit_code: 1,
      stdout: preamble + "\n# b#.jpg\nmove_pose 'b3.jpg' 'b2.jpg'\n",
      stderr: "frameseq: a1.jpg and a01.jpg are the same frame, so their take is left alone\n"
        + "1 file to rename in 2 takes\n",
    }

    for wrong in ["--width 0", "--width 19", "--start -1", "--start 100000000000000001"] {
      expect run_command("renumber {wrong}").exit_code == 2
    }
  })
}

test "each of many takes gets its own moves, whichever others are refused" with scenarios {
  var input = "", moves = "", clashes = ""
  count = takes_per_batch + 20
  for index in 0..count {
    shot = "sh{index.zero_pad(3)}_"
    last = 3 + index % 7
    input.add("{shot}1.jpg\n{shot}{last}.jpg\n")
    if index % 130 == 5 {
      input.add("{shot}01.jpg\n")
      clashes.add("frameseq: {shot}1.jpg and {shot}01.jpg are the same frame, ")
      clashes.add("so their take is left alone\n")
    } else {
      moves.add("\n# {shot}#.jpg\nmove_pose '{shot}{last}.jpg' '{shot}2.jpg'\n")
    }
  }

  with_tool(() => {
    expect run_command("renumber", input) == CommandResult {
      exit_code: 1,
      stdout: script.preamble.utf8_lossy() + moves,
      stderr: clashes + "{count - 3} files to rename in {count} takes\n",
    }
  })
}

test "a named pass that lost a frame stays with its poses" with scenarios {
  input = """
    sh010_t01_X1_beauty_0001.jpg
    sh010_t01_X1_beauty_0002.jpg
    sh010_t01_X1_beauty_0003.jpg
    sh010_t01_X2_matte_0001.jpg
    sh010_t01_X2_matte_0003.jpg
    """
  with_tool(() => {
    expect run_command("renumber", input) == CommandResult {
      stdout: script.preamble.utf8_lossy(),
      stderr: "0 files to rename in 1 take\n",
    }

    expect run_command("check", input) == CommandResult {
      exit_code: 1,
      stdout: "incomplete: sh010_t01_X2_matte_[0002].jpg\n",
      stderr: "1 problem in 1 take\n",
    }
  })
}

// Returns a listing of each pattern at each of its frames. A # stands for the frame.
fn frames_of(patterns: [(Str, List<Int>)], width: Size = 4) -> Text {
  patterns
    .flat_map(
      ((pattern, frames)) => frames.map(frame => pattern.replace("#", frame.zero_pad(width)))
    )
    .join("\n")
}

test "ranges writes frames on twos as one range" with scenarios {
  on_twos = List.filled_by(12, index => 1001 + 2 * index)
  input = frames_of([
    ("sh020_t01_X1_#.cr2", on_twos.filter(frame => frame != 1013)),
    ("sh020_t01_X2_#.cr2", on_twos),
  ])
  with_tool(() => {
    expect run_command("ranges", input) == CommandResult {
      stdout: "sh020_t01_X1_[1001-1011x2,1015-1023x2].cr2\nsh020_t01_X2_[1001-1023x2].cr2\n",
    }
  })
}

test "a range with no step gives up neither end" with scenarios {
  input = frames_of([
    ("a_#.jpg", [1, 3, 5, 7, 9, 11, 13, 15, 17, 19, 21, 23, 25, 26, 27, 28, 29, 30]),
    ("b_#.jpg", [1, 2, 3, 4, 6, 8, 10]),
    ("c_#.jpg", [1, 2, 3, 4, 6, 8, 10, 12]),
    ("d_#.jpg", [1, 3, 5, 7, 8, 10, 12, 14]),
  ])
  with_tool(() => {
    expect run_command("ranges", input) == CommandResult {
      stdout: """
        a_[0001-0023x2,0025-0030].jpg
        b_[0001-0004,0006,0008,0010].jpg
        c_[0001-0004,0006-0012x2].jpg
        d_[0001,0003,0005,0007-0008,0010,0012,0014].jpg

        """,
    }
  })
}

test "steps are taken from the left, and need four frames" with scenarios {
  input = frames_of(
    [
      ("a_#.jpg", [1, 3, 5, 7, 10, 13, 16]),
      ("b_#.jpg", [1, 3, 5, 8, 11, 14]),
      ("c_#.jpg", [19, 16, 13, 10, 7, 5, 3, 1]),
      ("d_#.jpg", [1, 3, 5]),
    ],
    width: 3,
  )
  with_tool(() => {
    expect run_command("ranges", input) == CommandResult {
      stdout: """
        a_[001-007x2,010,013,016].jpg
        b_[001,003,005-014x3].jpg
        c_[001-007x2,010-019x3].jpg
        d_[001,003,005].jpg

        """,
    }
  })
}

test "a step isn't padded, and the frames of its range may gain a digit" with scenarios {
  boards = frames_of([("boards/sh#.jpg", List.filled_by(12, index => 10 + 10 * index))], width: 3)
  walk = frames_of([("walk_#.png", [2, 4, 6, 8, 10, 12])], width: 1)
  input = "{boards}\n{walk}\n"
  with_tool(() => {
    found = run_command("ranges", input)
    expect found == CommandResult { stdout: "boards/sh[010-120x10].jpg\nwalk_[2-12x2].png\n" }
    expect run_command("expand", found.stdout) == CommandResult { stdout: input }
  })
}

test "renumber moves named passes together, but not a plate or notes" with scenarios {
  preamble = script.preamble.utf8_lossy()
  with_tool(() => {
    passes =
      frames_of([("sh010_t01_beauty_#.jpg", [1, 2, 4, 5]), ("sh010_t01_matte_#.jpg", [1, 5])])
    expect run_command("renumber", passes) == CommandResult {
      stdout: preamble
        + "\n# sh010_t01_*_#.jpg\n"
        + "move_pose 'sh010_t01_beauty_0004.jpg' 'sh010_t01_beauty_0003.jpg'\n"
        + "move_pose \\\n"
        + "  'sh010_t01_beauty_0005.jpg' 'sh010_t01_beauty_0004.jpg' \\\n"
        + "  'sh010_t01_matte_0005.jpg' 'sh010_t01_matte_0004.jpg'\n",
      stderr: "3 files to rename in 1 take\n",
    }

    others = frames_of([
      ("sh010_beauty_#.jpg", [1, 3]),
      ("sh010_plate_#.jpg", [2]),
      ("sh010_notes_#.txt", [2, 3]),
    ])
    expect run_command("renumber", others) == CommandResult {
      stdout: preamble
        + "\n# sh010_beauty_#.jpg\nmove_pose 'sh010_beauty_0003.jpg' 'sh010_beauty_0002.jpg'\n",
      stderr: "1 file to rename in 2 takes, "
        + "leaving out 2 names that aren't in a sequence of pictures\n",
    }
  })
}

test "check compares passes that have names or folders" with scenarios {
  with_tool(() => {
    folders =
      frames_of([("sh010/raw/sh010_#.cr2", [1, 2, 4, 5]), ("sh010/jpg/sh010_#.jpg", [1, 2, 4])])
    expect run_command("check", folders) == CommandResult {
      exit_code: 1,
      stdout: "missing: sh010/*/sh010_[0003].*\nincomplete: sh010/jpg/sh010_[0005].jpg\n",
      stderr: "2 problems in 1 take\n",
    }

    words =
      frames_of([("fox_010_X1_#.jpg", [1, 2, 3, 4]), ("fox_010_X2_green_screen_#.jpg", [1, 2, 3])])
    expect run_command("check", words) == CommandResult {
      exit_code: 1,
      stdout: "incomplete: fox_010_X2_green_screen_[0004].jpg\n",
      stderr: "1 problem in 1 take\n",
    }
  })
}

test "check keeps other takes apart, and goes by --pass alone if it's given" with scenarios {
  takes_apart = frames_of([
    ("sh010a_#.jpg", [1, 2, 3]),
    ("sh010b_#.jpg", [1, 2]),
    ("fox/sh020_#.jpg", [1, 2, 3]),
    ("owl/sh020_#.jpg", [1, 2]),
    ("1920x1080/fox_#.png", [1, 2, 3]),
    ("1920x1080/owl_#.png", [1, 2]),
    ("sh030_take_01_#.jpg", [1, 2, 3]),
    ("sh030_ver_01_#.jpg", [1, 2]),
  ])
  with_test = frames_of([
    ("sh010_key_#.jpg", [1, 2, 3]),
    ("sh010_fill_#.jpg", [1, 2]),
    ("sh010_test_#.jpg", [7, 8]),
  ])
  with_tool(() => {
    expect run_command("check", takes_apart) == CommandResult { stderr: "0 problems in 8 takes\n" }
    expect run_command("check --pass key --pass fill", with_test) == CommandResult {
      exit_code: 1,
      stdout: "incomplete: sh010_fill_[0003].jpg\n",
      stderr: "1 problem in 2 takes\n",
    }
  })
}

test "a pass named light moves with the others, though its frames are short" with scenarios {
  frames = [1, 3, 4, 5, 6, 7, 8, 9, 10, 11].map(frame => frame.zero_pad(2))
  input = frames.map(frame => "sh010_key_{frame}.jpg\nsh010_light_{frame}.jpg\n").join("")
  with_tool(() => {
    expect run_command("renumber --start 2", input) == CommandResult {
      stdout: script.preamble.utf8_lossy()
        + "\n# sh010_*_#.jpg\nmove_pose \\\n"
        + "  'sh010_key_01.jpg' 'sh010_key_02.jpg' \\\n"
        + "  'sh010_light_01.jpg' 'sh010_light_02.jpg'\n",
      stderr: "2 files to rename in 1 take\n",
    }
  })
}

// Lists two passes of twelve frames beside `others`, and expects them to be one take, though the
// second has lost frame 2.
fn expect_one_take(options: Str, first: Str, second: Str, others: [Str] = []) {
  frames = one_to(12)
  passes = frames_of([(first, frames), (second, frames.filter(frame => frame != 2))])
  input = "{passes}\n{others.join("\n")}"
  takes_found = (1 + others.size).with_noun("take", "takes")
  expect run_command("check {options}", input) == CommandResult {
    exit_code: 1,
    stdout: "incomplete: {second.replace("#", "[0002]")}\n",
    stderr: "1 problem in {takes_found}\n",
  }

  expect run_command("renumber {options}", input) == CommandResult {
    stdout: script.preamble.utf8_lossy(),
    stderr: "0 files to rename in {takes_found}\n",
  }
}

test "another shot doesn't split passes that have the same numbers" with scenarios {
  with_tool(() => {
    for (options, pattern, other) in [
      ("", "sh010/day1/P_#.jpg", "sh020/day2/beauty_0001.jpg"),
      ("", "sh010_P_4k_#.jpg", "sh020_beauty_2k_0001.jpg"),
      ("--pass beauty --pass matte", "day1/P/sh010_#.jpg", "day2/beauty/sh020_0001.jpg"),
    ] {
      (beauty, matte) = (pattern.replace("P", "beauty"), pattern.replace("P", "matte"))
      expect_one_take(options, beauty, matte, [other])
    }
  })
}

test "a pass named light or L stays in its take, though a number follows it" with scenarios {
  with_tool(() => {
    for (first, second, size) in [("light", "matte", "4k"), ("L", "R", "1920x1080")] {
      for options in ["", "--pass {first} --pass {second}"] {
        expect_one_take(options, "sh010_{first}_{size}_#.jpg", "sh010_{second}_{size}_#.jpg")
      }
    }
  })
}

test "an option can say that a small number after light is a frame" with scenarios {
  input = "light_1.jpg\nlight_3.jpg\n"
  with_tool(() => {
    expect run_command("check", input) == CommandResult {
      stderr: "0 problems in 0 takes, leaving out 2 names that aren't in a sequence of pictures\n",
    }

    for (option, name) in [
      ("--frame 1", "light"),
      ("--exposure 0", "light"),
      ("--pass Light", "*"),
    ] {
      expect run_command("check {option}", input) == CommandResult {
        exit_code: 1,
        stdout: "missing: {name}_[2].jpg\n",
        stderr: "1 problem in 1 take\n",
      }
    }
  })
}

test "a --pass that could never match a word is refused" with scenarios {
  input =
    "sh1_key_1.jpg\nsh1_key_2.jpg\nsh1_key_3.jpg\nsh1_green_screen_1.jpg\nsh1_green_screen_3.jpg"
  with_tool(() => {
    for word in ["green_screen", "key,fill", "key2", ""] {
      found = run_command("renumber --pass key --pass={word}", input)
      expect (found.exit_code, found.stdout) == (2, "")
    }

    expect run_command("renumber --pass clés --pass 影", "clés_1.jpg\n影_1.jpg").exit_code == 0
  })
}

test "a misspelled --pass is refused" with scenarios {
  input = frames_of([("sh010_key_#.jpg", [1, 2, 3]), ("sh010_fill_#.jpg", [1, 3])])
  with_tool(() => {
    for command in ["renumber", "check"] {
      expect run_command("{command} --pass key --pass flil", input) == CommandResult {
        exit_code: 2,
        stderr: "frameseq: --pass flil isn't a whole word of any listed name\n",
      }
    }

    for command in ["ranges", "expand"] {
      expect run_command("{command} --pass flil", input) == run_command(command, input)
    }
  })
}

test "check and renumber go on just when each --pass is a word of some name" (
  drawn: List<List<Piece<12>>>,
) with scenarios {
  pieces = ["key", "KEY", "fill", "é", "s", "_", "/", "1", "20", ".jpg", ".txt", " "]
  input = drawn.map(name => spelled(pieces, name.first_items(6))).join("\n")
  listed_words = input.lower_ascii().split_in(ascii_set("_/012. \n")).list()
  with_tool(() => {
    for words in [["Key", "fill"], ["keys", "jpg"], ["fillé", "s"], ["key", "key"]] {
      for command in ["check", "renumber"] {
        found = run_command("{command} --pass {words[0]} --pass {words[1]}", input)
        is_known = words.all(word => listed_words.has(word.lower_ascii()))
        expect ((found.exit_code, found.stdout) == (2, "")) == not is_known
        for word in words {
          expect found.stderr.contains("--pass {word} ") == not listed_words.has(word.lower_ascii())
        }
      }
    }
  })
}

test "the number that --exposure picks isn't taken for the frame" with scenarios {
  input = "a_1_1.jpg\na_1_2.jpg\na_1_3.jpg\na_2_1.jpg\na_2_3.jpg"
  with_tool(() => {
    expect run_command("renumber --exposure 1", input) == CommandResult {
      stdout: script.preamble.utf8_lossy(),
      stderr: "0 files to rename in 1 take\n",
    }

    expect run_command("check --exposure 1", input).stdout == "incomplete: a_[2]_2.jpg\n"
    expect run_command("ranges --exposure 1", input).stdout
      == "a_[1-2]_1.jpg\na_[1]_2.jpg\na_[1-2]_3.jpg\n"
    expect run_command("renumber --frame 1 --exposure 1", input).exit_code == 2
  })
}

type Place = Int where 1 <= it <= 2

// Returns the numbers of a name, from the end.
fn numbers_in(name: Str) -> List<List<u8>> {
  names.parts_of(name).numbers.reversed().map(number => copy number)
}

test "whatever the numbers, --exposure keeps its own and leaves the other for the frame" (
  drawn: List<(Small, Small)>,
  place: Place,
) with scenarios {
  with_tool(() => {
    for pattern in ["a_A_B.jpg", "A_XB.jpg", "7/light_A_B.jpg"] {
      input = drawn.map(((a, b)) => pattern.replace("A", "{a}").replace("B", "{b}")).join("\n")
      found = run_command("renumber --start 20 --exposure {place}", input)
      moves =
        found.stdout[script.preamble.size..].split('\'').filter(word => word.ends_with(".jpg"))
      for move in moves.chunks(2) {
        expect numbers_in(move[0])[place - 1] == numbers_in(move[1])[place - 1]
      }

      expect found
        == run_command("renumber --start 20 --exposure {place} --frame {3 - place}", input)
    }
  })
}

test "--exposure doesn't turn a shot's number into the frame" with scenarios {
  with_tool(() => {
    expect run_command("renumber --exposure 1", "sh010_0001.jpg\nsh020_0001.jpg") == CommandResult {
      stdout: script.preamble.utf8_lossy(),
      stderr: "0 files to rename in 0 takes, "
        + "leaving out 2 names that aren't in a sequence of pictures\n",
    }
  })
}

test "shot, take and version numbers aren't renumbered" with scenarios {
  input = """
    boards/sh010.jpg
    boards/sh020.jpg
    boards/sh030.jpg
    paint/sh010_v002.psd
    paint/sh010_v005.psd
    thumbs/sh010_t01.jpg
    thumbs/sh010_t03.jpg
    vfx/sh0010.png
    vfx/sh0020.png
    sh010_t01_X1_0001.jpg
    sh010_t01_X1_0003.jpg
    """
  with_tool(() => {
    expect run_command("renumber", input) == CommandResult {
      stdout: script.preamble.utf8_lossy()
        + "\n# sh010_t01_X*_#.jpg\nmove_pose 'sh010_t01_X1_0003.jpg' 'sh010_t01_X1_0002.jpg'\n",
      stderr: "1 file to rename in 1 take, "
        + "leaving out 9 names that aren't in a sequence of pictures\n",
    }
  })
}

test "check calls no shot missing, though a frame may follow a shot or take word" with scenarios {
  boards = "boards/sh010.jpg\nboards/sh020.jpg\n"
  input = "Icon\r\n{boards}shot0001.jpg\nshot0003.jpg\n"
    + [1, 2, 3, 4, 6, 7, 8, 9, 10, 11].map(frame => "take_{frame.zero_pad(2)}.jpg\n").join("")
  with_tool(() => {
    expect run_command("check", input) == CommandResult {
      exit_code: 1,
      stdout: "missing: shot[0002].jpg\nmissing: take_[05].jpg\n",
      stderr: "2 problems in 2 takes, leaving out 3 names that aren't in a sequence of pictures\n",
    }

    expect run_command("check --frame 1", "sh010_t01.jpg\nsh010_t03.jpg\n") == CommandResult {
      exit_code: 1,
      stdout: "missing: sh010_t[02].jpg\n",
      stderr: "1 problem in 1 take\n",
    }

    expect run_command("ranges", boards) == CommandResult { stdout: "boards/sh[010,020].jpg\n" }
  })
}

test "--pass can say that the number after a shot or take word is a frame" with scenarios {
  input = ["cam_01", "cam_02", "cam_03", "key_01", "key_03"].map(end => "sh010_{end}.jpg\n")
  with_tool(() => {
    expect run_command("check --pass CAM --pass key", input.join("")) == CommandResult {
      exit_code: 1,
      stdout: "incomplete: sh010_key_[02].jpg\n",
      stderr: "1 problem in 1 take\n",
    }
  })
}

const cr_lf_message =
  "frameseq: the listing has CR LF line ends, so take out its carriage returns\n"

test "check and renumber refuse a listing with CR LF line ends" with scenarios {
  input = "sh010_0001.JPG\r\nsh010_0003.JPG\r\n"
  with_tool(() => {
    for command in ["check", "renumber"] {
      expect run_command(command, input) == CommandResult { exit_code: 2, stderr: cr_lf_message }
    }

    expect run_command("expand", run_command("ranges", input).stdout)
      == CommandResult { stdout: input }
  })
}

// After a carriage return, the digit of .cr2 or .3fr can be taken for the frame.
table Ending | text: Str    | is_refused: Bool {
  jpg        | ".jpg"       | false
  jpg_cr     | ".JPG\r"     | true
  cr2_cr     | ".cr2\r"     | true
  cr4_cr     | ".cr4\r"     | false
  cr1_cr     | ".cr1\r"     | false
  fr_cr      | ".3fr\r"     | true
  sidecar_cr | ".jpg.xmp\r" | false
  icon       | "Icon\r"     | false
  no_dot     | "jpg\r"      | false
  inner_cr   | ".jpg\r.jpg" | false
}

test "a listing is refused just when a name ends in a picture's extension and a carriage return" (
  drawn: List<(List<Piece<12>>, Ending)>,
) with scenarios {
  pieces = ["sh", "key", "é", "a", "_", "/", "1", "2", "20", ".", "\r", " "]
  stems = drawn.map(one => spelled(pieces, one.0.first_items(6)))
  listed = List.filled_by(drawn.size, at => (stems[at] + "_" + drawn[at].1.text, drawn[at].1))
  harmless = listed.filter(one => not one.1.is_refused).map(one => "{one.0}\n").join("")
  with_tool(() => {
    for command in ["check", "renumber", "check --frame 2"] {
      expect run_command(command, harmless).exit_code != 2
      for (name, _) in listed.filter(one => one.1.is_refused).first_items(3) {
        expect run_command(command, harmless + name)
          == CommandResult { exit_code: 2, stderr: cr_lf_message }
      }
    }
  })
}

test "a .sr2 and a .hif are pictures" with scenarios {
  input = frames_of([
    ("sh010/hif/#.HIF", [1, 2]),
    ("sh010/jpg/#.jpg", [1, 2, 3]),
    ("sh010/raw/#.sr2", [1, 3]),
  ])
  with_tool(() => {
    expect run_command("check", input) == CommandResult {
      exit_code: 1,
      stdout: "incomplete: sh010/hif/[0003].HIF\nincomplete: sh010/raw/[0002].sr2\n",
      stderr: "2 problems in 1 take\n",
    }
  })
}

// Runs a command with a shot list.
fn run_with_shots(command: Str, shots: Str, input: Str) -> CommandResult {
  write_file("shots", shots)
  run_command("{command} --shots shots", input)
}

test "a bad or unreadable shot list ends with 2, and so does --start beside one" with scenarios {
  input = "sh010_0001.jpg\nsh010_0003.jpg\n"
  with_tool(() => {
    for command in ["check", "renumber"] {
      expect run_with_shots(command, "# reel one\nsh010 1-24x2,24-30\nsh020\n", input)
        == CommandResult {
          exit_code: 2,
          stderr: "frameseq: line 2 of the shot list: "
            + "each part has to begin above the one before it\n",
        }

      expect run_command("{command} --shots x", input)
        == CommandResult { exit_code: 2, stderr: "frameseq: \"x\": no such file or folder\n" }
    }

    found = run_with_shots("renumber --start 1", "sh010 1-2\n", input)
    expect (found.exit_code, found.stdout) == (2, "")
    expect found.stderr.contains("--start can't be given with --shots")
  })
}

test "ranges and expand ignore a shot list" with scenarios {
  input = "sh010_0001.jpg\nsh010_0003.jpg\n"
  with_tool(() => {
    for command in ["ranges", "expand"] {
      expect run_with_shots(command, "sh010", input) == run_command(command, input)
      expect run_command("{command} --shots x", input) == run_command(command, input)
    }
  })
}

test "check ends with each line that fits no take, though not one that's overridden"
    with scenarios {
  shots = "sh030 1\nsh010 1-9\nsh010 1-3\n[a]\\\u{1} 1\nsh030 2\n"
  with_tool(() => {
    expect run_with_shots("check", shots, frames_of([("sh010_#.jpg", [1, 3])])) == CommandResult {
      exit_code: 1,
      stdout: "missing: sh010_[0002].jpg\nno take: sh030\n"
        + `no take: \[a\]\\\x01`
        + "\nno take: sh030\n",
      stderr: "4 problems in 1 take\n",
    }
  })
}

test "check finds lost last frames, passes and shots" with scenarios {
  shots = "sh010_t02 1001-1006 X1 X2 X3 cr2\nsh030 1-24\nsh040 1-3\n"
  input = frames_of([
    ("sh010_t01_X1_#.jpg", [1001, 1003]),
    ("sh010_t02_X1_#.jpg", [1002, 1003, 1004]),
    ("sh010_t02_X3_#.jpg", [1002, 1004]),
    ("sh040_t01_X1_#.jpg", [1]),
  ])
  with_tool(() => {
    expect run_with_shots("check", shots, "{input}\nboards/sh030.jpg\n") == CommandResult {
      exit_code: 1,
      stdout: """
        missing: sh010_t01_X*_[1002].jpg
        missing: sh010_t02_X*_[1001,1005-1006].jpg
        no pass: X2 in sh010_t02_X*_#.jpg
        no pass: cr2 in sh010_t02_X*_#.jpg
        incomplete: sh010_t02_X3_[1003].jpg
        missing: sh040_t01_X*_[0002-0003].jpg
        no take: sh030

        """,
      stderr: "7 problems in 3 takes, leaving out 1 name that isn't in a sequence of pictures\n",
    }
  })
}

test "a shot list doesn't join passes, so X1 and matte need a line each" with scenarios {
  input = frames_of([("sh010_X1_#.jpg", [1, 2]), ("sh010_matte_#.jpg", [1, 2])])
  with_tool(() => {
    expect run_with_shots("check", "sh010 1-2 X1 matte\n", input) == CommandResult {
      exit_code: 1,
      stdout: "no pass: matte in sh010_X*_#.jpg\nno pass: X1 in sh010_matte_#.jpg\n",
      stderr: "2 problems in 2 takes\n",
    }

    expect run_with_shots("check", "sh010_X1 1-2\nsh010_matte 1-2\n", input)
      == CommandResult { stderr: "0 problems in 2 takes\n" }
  })
}

test "check compares a take on twos with its listed frames" with scenarios {
  input = frames_of([
    ("sh020_key_#.jpg", [1, 2, 3, 7, 8, 9, 10, 11, 12]),
    ("sh020_fill_#.jpg", [1, 3, 7, 8, 9, 10, 11]),
  ])
  with_tool(() => {
    expect run_with_shots("check", "sh020 1-6x2,7-9,12\n", "{input}\nsh020_fill_12.jpg\n")
      == CommandResult {
        exit_code: 1,
        stdout: "missing: sh020_*_[0005].jpg\nextra: sh020_*_[0002,0010-0011].jpg\n"
          + "incomplete: sh020_fill_[0002].jpg\nmixed padding: sh020_fill_[12].jpg\n",
        stderr: "4 problems in 1 take\n",
      }
  })
}

test "each of check's lines of frames can have a step" with scenarios {
  with_tool(() => {
    on_fours = frames_of([
      ("sh010_t01_X1_#.jpg", [1, 3, 5, 7, 9, 11, 13, 15, 17]),
      ("sh010_t01_X2_#.jpg", [1, 5, 9, 13, 17]),
    ])
    expect run_command("check", on_fours) == CommandResult {
      exit_code: 1,
      stdout: "missing: sh010_t01_X*_[0002-0016x2].jpg\n"
        + "incomplete: sh010_t01_X2_[0003-0015x4].jpg\n",
      stderr: "2 problems in 1 take\n",
    }

    on_ones = frames_of([("sh020_t01_X1_#.jpg", one_to(12))])
    expect run_with_shots("check", "sh020 1-24x2\n", on_ones) == CommandResult {
      exit_code: 1,
      stdout: "missing: sh020_t01_X*_[0013-0023x2].jpg\nextra: sh020_t01_X*_[0002-0012x2].jpg\n",
      stderr: "2 problems in 1 take\n",
    }

    usual = frames_of([("sh030_t01_X1_#.jpg", [1, 3, 5, 7]), ("sh030_t01_X2_#.jpg", [1, 3, 5, 7])])
    short = frames_of([("sh030_t01_X3_#.jpg", [1, 3, 5, 7])], width: 2)
    expect run_command("check", "{usual}\n{short}") == CommandResult {
      exit_code: 1,
      stdout: "missing: sh030_t01_X*_[0002,0004,0006].jpg\n"
        + "mixed padding: sh030_t01_X3_[01-07x2].jpg\n",
      stderr: "2 problems in 1 take\n",
    }
  })
}

test "check passes a delivery that has what's listed, beside a plate and other shots"
    with scenarios {
  shots =
    "# name\tframes\tpasses\r\n\r\nsh010\t0001-0006x2\tkey\r\n  sh010_t02  1-2\r\n0003 7-8\r\n"
  input = frames_of([
    ("sh010_t01_key#.jpg", [1, 3, 5]),
    ("sh010_t01_plate#.jpg", [1]),
    ("sh010_t02_rim#.jpg", [1, 2]),
    ("sh010a_t01_key#.jpg", [1, 2, 3, 4]),
    ("0003/pose_#.jpg", [7, 8]),
  ])
  with_tool(() => {
    expect run_with_shots("check", shots, input)
      == CommandResult { stderr: "0 problems in 5 takes\n" }
  })
}

test "renumber moves only listed takes, onto their listed frames" with scenarios {
  input = frames_of([
    ("sh010_t01_X1_#.jpg", [1, 2, 3]),
    ("sh010_t01_X2_#.jpg", [1, 2, 3]),
    ("sh020_t01_X1_#.jpg", [1, 3, 5]),
  ])
  preamble = script.preamble.utf8_lossy()
  with_tool(() => {
    expect run_with_shots("renumber", "sh010_t01_X1 1-6x2 X2\n", input) == CommandResult {
      stdout: preamble
        + "\n# sh010_t01_X*_#.jpg\nmove_pose \\\n"
        + "  'sh010_t01_X1_0003.jpg' 'sh010_t01_X1_0005.jpg' \\\n"
        + "  'sh010_t01_X2_0003.jpg' 'sh010_t01_X2_0005.jpg'\n"
        + "move_pose \\\n"
        + "  'sh010_t01_X1_0002.jpg' 'sh010_t01_X1_0003.jpg' \\\n"
        + "  'sh010_t01_X2_0002.jpg' 'sh010_t01_X2_0003.jpg'\n",
      stderr: "4 files to rename in 2 takes\n",
    }

    // An empty list has no takes, and a clash doesn't matter in one that isn't listed.
    expect run_with_shots("renumber", "", "{input}\na1.jpg\na01.jpg")
      == CommandResult { stdout: preamble, stderr: "0 files to rename in 3 takes\n" }
  })
}

test "renumber refuses a take with too few poses, and the others go ahead" with scenarios {
  input = frames_of([("sh010_t01_#.jpg", [1, 2, 4])])
    + "\nsh020_t01_01.jpg\nsh020_t01_02.jpg\nsh020_t01_04.jpg\n"
  with_tool(() => {
    expect run_with_shots("renumber", "sh010 1-4\nsh020 99-101\n", input) == CommandResult {
      exit_code: 1,
      stdout: script.preamble.utf8_lossy()
        + "\n# sh020_t01_#.jpg\n"
        + "move_pose 'sh020_t01_04.jpg' 'sh020_t01_101.jpg'\n"
        + "move_pose 'sh020_t01_02.jpg' 'sh020_t01_100.jpg'\n"
        + "move_pose 'sh020_t01_01.jpg' 'sh020_t01_099.jpg'\n",
      stderr: "frameseq: sh010_t01_#.jpg has too few poses, 3 where the list has 4, "
        + "so it's left alone\n3 files to rename in 2 takes\n",
    }
  })
}

test "renumber refuses a take that lacks a pass, and moves a listed plate" with scenarios {
  input = frames_of([("sh010_t01_key_#.jpg", [2, 3]), ("sh010_t01_plate_#.jpg", [7])])
  with_tool(() => {
    expect run_with_shots("renumber", "sh010 1-2 key matte\nsh010_t01_plate 1\n", input)
      == CommandResult {
        exit_code: 1,
        stdout: script.preamble.utf8_lossy()
          + "\n# sh010_t01_plate_#.jpg\n"
          + "move_pose 'sh010_t01_plate_0007.jpg' 'sh010_t01_plate_0001.jpg'\n",
        stderr: "frameseq: sh010_t01_key_#.jpg has no pass matte, so it's left alone\n"
          + "1 file to rename in 2 takes\n",
      }
  })
}

test "renumber gives each way that a take differs from its line, and each unfit line"
    with scenarios {
  input = "a1.jpg\na01.jpg\na5.jpg\n"
  with_tool(() => {
    for (shots, reasons) in [
      ("a 1-2", "a1.jpg and a01.jpg are the same frame, so their take is left alone"),
      ("\n[b] 1", `no take: \[b\], on line 2 of the list`),
      (
        "a 7 [x] y",
        `a#.jpg has no pass \[x\], so it's left alone`
          + "\nframeseq: a#.jpg has no pass y, so it's left alone"
          + "\nframeseq: a#.jpg has too many poses, 2 where the list has 1, so it's left alone",
      ),
    ] {
      expect run_with_shots("renumber", shots, input) == CommandResult {
        exit_code: 1,
        stdout: script.preamble.utf8_lossy(),
        stderr: "frameseq: {reasons}\n0 files to rename in 1 take\n",
      }
    }
  })
}

test "each episode is a take of its own, but e may still mark an exposure" with scenarios {
  input = frames_of([
    ("E1/sh020_#.jpg", [1, 2, 3]),
    ("E2/sh020_#.jpg", [1, 2]),
    ("s01e01_sh010_t01_X1_#.jpg", [1, 2, 3, 4]),
    ("s01e02_sh010_t01_X1_#.jpg", [1, 3]),
    ("sh030/e01/sh030_#.jpg", [1, 2, 3]),
    ("sh030/e02/sh030_#.jpg", [1, 2]),
  ])
  with_tool(() => {
    expect run_command("check", input) == CommandResult {
      exit_code: 1,
      stdout: """
        incomplete: E2/sh020_[0003].jpg
        missing: s01e02_sh010_t01_X*_[0002].jpg
        incomplete: sh030/e02/sh030_[0003].jpg

        """,
      stderr: "3 problems in 4 takes\n",
    }
  })
}

test "a shot list puts one episode on twos, and leaves the other" with scenarios {
  input = frames_of([("E01_sh010_X1_#.jpg", [1, 2, 3]), ("E02_sh010_X1_#.jpg", [1, 2, 3])])
  with_tool(() => {
    expect run_with_shots("renumber", "E01_sh010 1-3\nE02_sh010 1-6x2\n", input) == CommandResult {
      stdout: script.preamble.utf8_lossy()
        + "\n# E02_sh010_X*_#.jpg\n"
        + "move_pose 'E02_sh010_X1_0003.jpg' 'E02_sh010_X1_0005.jpg'\n"
        + "move_pose 'E02_sh010_X1_0002.jpg' 'E02_sh010_X1_0003.jpg'\n",
      stderr: "2 files to rename in 2 takes\n",
    }
  })
}

test "--exposure can say that what looks like an episode is an exposure" with scenarios {
  with_tool(() => expect_one_take("--exposure 3", "E01/sh010_#.jpg", "E02/sh010_#.jpg"))
}

// W is a word, and E its number. N is the pass's name. A frame doesn't count as the shot, so the
// options under `unless`, which change the frame, give the opposite of `is_before_shot`.
table EpisodeLayout | text: Str            | is_before_shot: Bool | unless: Str {
  season            | "s01WE_sh010_N_#"    | true                 | "--frame 2"
  folders           | "W_E/N/Shot-7/#"     | true                 | ""
  touching          | "WEsh010_N_#"        | true                 | "--frame 2"
  after_take        | "t1_N_W_E_SH010_#"   | true                 | "--frame 2"
  repeated          | "E/WE_sh010_N_#"     | true                 | "--frame 2"
  after_frame       | "shot_#_WE_sh010_N"  | true                 | "--frame 2,--exposure 3"
  no_frame          | "N/WE_sh010"         | true                 | ""
  after_shot        | "sh010/WE/sh010_N_#" | false                | ""
  shot_is_frame     | "WE_N_shot_#"        | false                | "--frame 2,--exposure 1"
  no_shot           | "WE_sc010_fish7_N_#" | false                | ""
}

data Episode { number: Small, width: Place, lost_frame: Small }

fn Episode.listing(self, layout: EpisodeLayout) -> Text {
  pattern = layout.text.replace("E", @number.zero_pad(@width)) + ".jpg"
  frames = one_to(12).filter(frame => frame != @lost_frame)
  listed = frames_of([(pattern, frames)])
  ["fox", "owl"].map(name => listed.replace("N", name)).join("\n")
}

fn expect_e_like_its_twin(episodes: [Episode], layout: EpisodeLayout, word: Str) {
  input = episodes.map(episode => episode.listing(layout)).join("\n")
  has_two_digits = episodes.all(episode => episode.width == 2 or episode.number >= 10)
  for options in ["", "--exposure 0", "--exposure 1", "--exposure 3", "--frame 2", "--pass fox"] {
    is_opposite = options != "" and layout.unless.contains(options)
    twin = if has_two_digits and layout.is_before_shot != is_opposite { "EP" } else { "EX" }
    expected = run_command("check {options}", input.replace("W", twin))
    expect run_command("check {options}", input.replace("W", word))
      == CommandResult { ..expected, stdout: expected.stdout.replace(twin, word) }
  }
}

test "e counts as ep does if it has two digits and comes before the shot, or else as ex does" (
  drawn: List<Episode>,
  layout: EpisodeLayout,
  is_capital: Bool,
) with scenarios {
  word = if is_capital { "E" } else { "e" }
  with_tool(() => expect_e_like_its_twin(drawn.first_items(3), layout, word))
}

test "e is read rightly in every layout, with one to three episodes" with scenarios {
  with_tool(() => {
    for layout in EpisodeLayout.all {
      episodes = [10, 12, 3].map(number => Episode { number, width: 1, lost_frame: 2 })
      for count in 1..=3 { expect_e_like_its_twin(episodes[..count], layout, "e") }
    }
  })
}

test "a tenth light doesn't hide a lost pose, though lights alone are still frames" with scenarios {
  poses = padded(one_to(11).filter(frame => frame != 5), 4)
  lights = listing_of(grid("sh010_B_light_A.jpg", padded(one_to(10), 2), poses)).into_text_lossy()
  frames = frames_of([("fox_1080_light_#.jpg", one_to(11).filter(frame => frame != 4))], width: 2)
  with_tool(() => {
    expect run_command("check", "{frames}\n{lights}") == CommandResult {
      exit_code: 1,
      stdout: "missing: fox_1080_light_[04].jpg\nmissing: sh010_[0005]_light_*.jpg\n",
      stderr: "2 problems in 2 takes\n",
    }

    expect run_command("ranges", lights).stdout.lines()[0]
      == "sh010_[0001-0004,0006-0011]_light_01.jpg"
    expect run_command("ranges --frame 1", lights).stdout.lines()[0]
      == "sh010_0001_light_[01-10].jpg"
  })
}

test "a tenth take isn't renumbered" with scenarios {
  listed = grid("sh010_B_take_A.jpg", padded(one_to(9) + [12], 2), padded(one_to(10), 4))
  with_tool(() => {
    expect run_command("renumber", listing_of(listed).into_text_lossy()) == CommandResult {
      stdout: script.preamble.utf8_lossy(),
      stderr: "0 files to rename in 10 takes\n",
    }
  })
}

test "--pass counts before the last extension, even if it's a kind of picture" with scenarios {
  with_tool(() => {
    expect_one_take("--pass raw --pass graded", "sh010.#.raw.exr", "sh010.#.graded.exr")
    expect_one_take("--pass hdr --pass sdr", "fox.#.hdr.exr", "fox.#.sdr.exr")
  })
}

test "a raw file's sidecar moves with it, though raw is also a --pass" with scenarios {
  input = frames_of([
    ("fox_#.raw", [1, 3]),
    ("fox_#.raw.xmp", [3]),
    ("sh010.#.raw.exr", [1, 2, 3]),
    ("sh010.#.graded.exr", [1, 3]),
  ])
  with_tool(() => {
    expect run_command("renumber --pass raw --pass graded", input) == CommandResult {
      stdout: script.preamble.utf8_lossy()
        + "\n# fox_#.*\nmove_pose \\\n"
        + "  'fox_0003.raw' 'fox_0002.raw' \\\n"
        + "  'fox_0003.raw.xmp' 'fox_0002.raw.xmp'\n",
      stderr: "2 files to rename in 2 takes\n",
    }
  })
}
