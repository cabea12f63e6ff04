// Which number is the frame, and how --frame and --exposure change that.
import server/scenarios { CommandResult, run_command }
import /src/main { frames_of, with_tool }
import /src/names
import /src/samples { Small, grid, listing_of, one_to, padded }
import /src/script

test "shot, take and version numbers aren't renumbered" with scenarios {
  input = """
    boards/sh010.jpg
    boards/sh020.jpg
    boards/sh030.jpg
    paint/sh010_v002.psd
    paint/sh010_v005.psd
    thumbs/sh010_t01.jpg
    thumbs/sh010_t03.jpg
    vfx/sh0010.png
    vfx/sh0020.png
    sh010_t01_X1_0001.jpg
    sh010_t01_X1_0003.jpg
    """
  with_tool(() => {
    expect run_command("renumber", input) == CommandResult {
      stdout: script.preamble.utf8_lossy()
        + "\n# sh010_t01_X*_#.jpg\nmove_pose 'sh010_t01_X1_0003.jpg' 'sh010_t01_X1_0002.jpg'\n",
      stderr: "1 file to rename in 1 take, "
        + "leaving out 9 names that aren't in a sequence of pictures\n",
    }
  })
}

test "check calls no shot missing, though a frame may follow a shot or take word" with scenarios {
  boards = "boards/sh010.jpg\nboards/sh020.jpg\n"
  input = "Icon\r\n{boards}shot0001.jpg\nshot0003.jpg\n"
    + [1, 2, 3, 4, 6, 7, 8, 9, 10, 11].map(frame => "take_{frame.zero_pad(2)}.jpg\n").join("")
  with_tool(() => {
    expect run_command("check", input) == CommandResult {
      exit_code: 1,
      stdout: "missing: shot[0002].jpg\nmissing: take_[05].jpg\n",
      stderr: "2 problems in 2 takes, leaving out 3 names that aren't in a sequence of pictures\n",
    }

    expect run_command("check --frame 1", "sh010_t01.jpg\nsh010_t03.jpg\n") == CommandResult {
      exit_code: 1,
      stdout: "missing: sh010_t[02].jpg\n",
      stderr: "1 problem in 1 take\n",
    }

    expect run_command("ranges", boards) == CommandResult { stdout: "boards/sh[010,020].jpg\n" }
  })
}

test "an option can say that a small number after light is a frame" with scenarios {
  input = "light_1.jpg\nlight_3.jpg\n"
  with_tool(() => {
    expect run_command("check", input) == CommandResult {
      stderr: "0 problems in 0 takes, leaving out 2 names that aren't in a sequence of pictures\n",
    }

    for (option, name) in [
      ("--frame 1", "light"),
      ("--exposure 0", "light"),
      ("--pass Light", "*"),
    ] {
      expect run_command("check {option}", input) == CommandResult {
        exit_code: 1,
        stdout: "missing: {name}_[2].jpg\n",
        stderr: "1 problem in 1 take\n",
      }
    }
  })
}

test "a tenth light doesn't hide a lost pose, though lights alone are still frames" with scenarios {
  poses = padded(one_to(11).filter(frame => frame != 5), 4)
  lights = listing_of(grid("sh010_B_light_A.jpg", padded(one_to(10), 2), poses)).into_text_lossy()
  frames = frames_of([("fox_1080_light_#.jpg", one_to(11).filter(frame => frame != 4))], width: 2)
  with_tool(() => {
    expect run_command("check", "{frames}\n{lights}") == CommandResult {
      exit_code: 1,
      stdout: "missing: fox_1080_light_[04].jpg\nmissing: sh010_[0005]_light_*.jpg\n",
      stderr: "2 problems in 2 takes\n",
    }

    expect run_command("ranges", lights).stdout.lines()[0]
      == "sh010_[0001-0004,0006-0011]_light_01.jpg"
    expect run_command("ranges --frame 1", lights).stdout.lines()[0]
      == "sh010_0001_light_[01-10].jpg"
  })
}

test "a tenth take isn't renumbered" with scenarios {
  listed = grid("sh010_B_take_A.jpg", padded(one_to(9) + [12], 2), padded(one_to(10), 4))
  with_tool(() => {
    expect run_command("renumber", listing_of(listed).into_text_lossy()) == CommandResult {
      stdout: script.preamble.utf8_lossy(),
      stderr: "0 files to rename in 10 takes\n",
    }
  })
}

test "the number that --exposure picks isn't taken for the frame" with scenarios {
  input = "a_1_1.jpg\na_1_2.jpg\na_1_3.jpg\na_2_1.jpg\na_2_3.jpg"
  with_tool(() => {
    expect run_command("renumber --exposure 1", input) == CommandResult {
      stdout: script.preamble.utf8_lossy(),
      stderr: "0 files to rename in 1 take\n",
    }

    expect run_command("check --exposure 1", input).stdout == "incomplete: a_[2]_2.jpg\n"
    expect run_command("ranges --exposure 1", input).stdout
      == "a_[1-2]_1.jpg\na_[1]_2.jpg\na_[1-2]_3.jpg\n"
    expect run_command("renumber --frame 1 --exposure 1", input).exit_code == 2
  })
}

test "--exposure doesn't turn a shot's number into the frame" with scenarios {
  with_tool(() => {
    expect run_command("renumber --exposure 1", "sh010_0001.jpg\nsh020_0001.jpg") == CommandResult {
      stdout: script.preamble.utf8_lossy(),
      stderr: "0 files to rename in 0 takes, "
        + "leaving out 2 names that aren't in a sequence of pictures\n",
    }
  })
}

type Place = Int where 1 <= it <= 2

// Returns the numbers of a name, from the end.
fn numbers_in(name: Str) -> List<List<u8>> {
  names.parts_of(name).numbers.reversed().map(number => copy number)
}

test "whatever the numbers, --exposure keeps its own and leaves the other for the frame" (
  drawn: List<(Small, Small)>,
  place: Place,
) with scenarios {
  with_tool(() => {
    for pattern in ["a_A_B.jpg", "A_XB.jpg", "7/light_A_B.jpg"] {
      input = drawn.map(((a, b)) => pattern.replace("A", "{a}").replace("B", "{b}")).join("\n")
      found = run_command("renumber --start 20 --exposure {place}", input)
      moves =
        found.stdout[script.preamble.size..].split('\'').filter(word => word.ends_with(".jpg"))
      for move in moves.chunks(2) {
        expect numbers_in(move[0])[place - 1] == numbers_in(move[1])[place - 1]
      }

      expect found
        == run_command("renumber --start 20 --exposure {place} --frame {3 - place}", input)
    }
  })
}
