// The rule for passes with names, in check and renumber.
import server/scenarios { CommandResult, run_command }
import /src/main { expect_one_take, frames_of, with_tool }
import /src/script

test "a named pass that lost a frame stays with its poses" with scenarios {
  input = """
    sh010_t01_X1_beauty_0001.jpg
    sh010_t01_X1_beauty_0002.jpg
    sh010_t01_X1_beauty_0003.jpg
    sh010_t01_X2_matte_0001.jpg
    sh010_t01_X2_matte_0003.jpg
    """
  with_tool(() => {
    expect run_command("renumber", input) == CommandResult {
      stdout: script.preamble.utf8_lossy(),
      stderr: "0 files to rename in 1 take\n",
    }

    expect run_command("check", input) == CommandResult {
      exit_code: 1,
      stdout: "incomplete: sh010_t01_X2_matte_[0002].jpg\n",
      stderr: "1 problem in 1 take\n",
    }
  })
}

test "renumber moves named passes together, but not a plate or notes" with scenarios {
  preamble = script.preamble.utf8_lossy()
  with_tool(() => {
    passes =
      frames_of([("sh010_t01_beauty_#.jpg", [1, 2, 4, 5]), ("sh010_t01_matte_#.jpg", [1, 5])])
    expect run_command("renumber", passes) == CommandResult {
      stdout: preamble
        + "\n# sh010_t01_*_#.jpg\n"
        + "move_pose 'sh010_t01_beauty_0004.jpg' 'sh010_t01_beauty_0003.jpg'\n"
        + "move_pose \\\n"
        + "  'sh010_t01_beauty_0005.jpg' 'sh010_t01_beauty_0004.jpg' \\\n"
        + "  'sh010_t01_matte_0005.jpg' 'sh010_t01_matte_0004.jpg'\n",
      stderr: "3 files to rename in 1 take\n",
    }

    others = frames_of([
      ("sh010_beauty_#.jpg", [1, 3]),
      ("sh010_plate_#.jpg", [2]),
      ("sh010_notes_#.txt", [2, 3]),
    ])
    expect run_command("renumber", others) == CommandResult {
      stdout: preamble
        + "\n# sh010_beauty_#.jpg\nmove_pose 'sh010_beauty_0003.jpg' 'sh010_beauty_0002.jpg'\n",
      stderr: "1 file to rename in 2 takes, "
        + "leaving out 2 names that aren't in a sequence of pictures\n",
    }
  })
}

test "check compares passes that have names or folders" with scenarios {
  with_tool(() => {
    folders =
      frames_of([("sh010/raw/sh010_#.cr2", [1, 2, 4, 5]), ("sh010/jpg/sh010_#.jpg", [1, 2, 4])])
    expect run_command("check", folders) == CommandResult {
      exit_code: 1,
      stdout: "missing: sh010/*/sh010_[0003].*\nincomplete: sh010/jpg/sh010_[0005].jpg\n",
      stderr: "2 problems in 1 take\n",
    }

    words =
      frames_of([("fox_010_X1_#.jpg", [1, 2, 3, 4]), ("fox_010_X2_green_screen_#.jpg", [1, 2, 3])])
    expect run_command("check", words) == CommandResult {
      exit_code: 1,
      stdout: "incomplete: fox_010_X2_green_screen_[0004].jpg\n",
      stderr: "1 problem in 1 take\n",
    }
  })
}

test "check keeps other takes apart, and goes by --pass alone if it's given" with scenarios {
  takes_apart = frames_of([
    ("sh010a_#.jpg", [1, 2, 3]),
    ("sh010b_#.jpg", [1, 2]),
    ("fox/sh020_#.jpg", [1, 2, 3]),
    ("owl/sh020_#.jpg", [1, 2]),
    ("1920x1080/fox_#.png", [1, 2, 3]),
    ("1920x1080/owl_#.png", [1, 2]),
    ("sh030_take_01_#.jpg", [1, 2, 3]),
    ("sh030_ver_01_#.jpg", [1, 2]),
  ])
  with_test = frames_of([
    ("sh010_key_#.jpg", [1, 2, 3]),
    ("sh010_fill_#.jpg", [1, 2]),
    ("sh010_test_#.jpg", [7, 8]),
  ])
  with_tool(() => {
    expect run_command("check", takes_apart) == CommandResult { stderr: "0 problems in 8 takes\n" }
    expect run_command("check --pass key --pass fill", with_test) == CommandResult {
      exit_code: 1,
      stdout: "incomplete: sh010_fill_[0003].jpg\n",
      stderr: "1 problem in 2 takes\n",
    }
  })
}

test "a pass named light moves with the others, though its frames are short" with scenarios {
  frames = [1, 3, 4, 5, 6, 7, 8, 9, 10, 11].map(frame => frame.zero_pad(2))
  input = frames.map(frame => "sh010_key_{frame}.jpg\nsh010_light_{frame}.jpg\n").join("")
  with_tool(() => {
    expect run_command("renumber --start 2", input) == CommandResult {
      stdout: script.preamble.utf8_lossy()
        + "\n# sh010_*_#.jpg\nmove_pose \\\n"
        + "  'sh010_key_01.jpg' 'sh010_key_02.jpg' \\\n"
        + "  'sh010_light_01.jpg' 'sh010_light_02.jpg'\n",
      stderr: "2 files to rename in 1 take\n",
    }
  })
}

test "another shot doesn't split passes that have the same numbers" with scenarios {
  with_tool(() => {
    for (options, pattern, other) in [
      ("", "sh010/day1/P_#.jpg", "sh020/day2/beauty_0001.jpg"),
      ("", "sh010_P_4k_#.jpg", "sh020_beauty_2k_0001.jpg"),
      ("--pass beauty --pass matte", "day1/P/sh010_#.jpg", "day2/beauty/sh020_0001.jpg"),
    ] {
      (beauty, matte) = (pattern.replace("P", "beauty"), pattern.replace("P", "matte"))
      expect_one_take(options, beauty, matte, [other])
    }
  })
}

test "a pass named light or L stays in its take, though a number follows it" with scenarios {
  with_tool(() => {
    for (first, second, size) in [("light", "matte", "4k"), ("L", "R", "1920x1080")] {
      for options in ["", "--pass {first} --pass {second}"] {
        expect_one_take(options, "sh010_{first}_{size}_#.jpg", "sh010_{second}_{size}_#.jpg")
      }
    }
  })
}

test "--frame joins passes in which different numbers would be the frame" with scenarios {
  input = frames_of(
    [
      ("sh010_0001_light_#.jpg", [1, 2, 3]),
      ("sh010_0001_matte_#.jpg", [1, 2, 3]),
      ("sh010_0002_light_#.jpg", [1, 2, 3]),
      ("sh010_0002_matte_#.jpg", [1, 2]),
    ],
    width: 2,
  )
  with_tool(() => {
    expect run_command("check", input).stderr == "1 problem in 2 takes\n"
    expect run_command("check --frame 2", input) == CommandResult {
      exit_code: 1,
      stdout: "incomplete: sh010_[0002]_matte_03.jpg\n",
      stderr: "1 problem in 1 take\n",
    }
  })
}

test "--exposure joins passes that have different numbers for their exposures" with scenarios {
  input = frames_of([("sh010_X1_light_4k_#.jpg", [1, 2, 3]), ("sh010_X2_matte_4k_#.jpg", [1, 3])])
  with_tool(() => {
    expect run_command("check", input).stderr == "1 problem in 2 takes\n"
    expect run_command("check --exposure 3", input) == CommandResult {
      exit_code: 1,
      stdout: "incomplete: sh010_X2_matte_4k_[0002].jpg\n",
      stderr: "1 problem in 1 take\n",
    }
  })
}
