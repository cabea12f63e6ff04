// check and renumber with --shots.
import server/scenarios { CommandResult, run_command }
import /src/main { frames_of, run_with_shots, with_tool }
import /src/script

test "a bad or unreadable shot list ends with 2, and so does --start beside one" with scenarios {
  input = "sh010_0001.jpg\nsh010_0003.jpg\n"
  with_tool(() => {
    for command in ["check", "renumber"] {
      expect run_with_shots(command, "# reel one\nsh010 1-24x2,24-30\nsh020\n", input)
        == CommandResult {
          exit_code: 2,
          stderr: "frameseq: line 2 of the shot list: "
            + "each part has to begin above the one before it\n",
        }

      expect run_command("{command} --shots x", input)
        == CommandResult { exit_code: 2, stderr: "frameseq: \"x\": no such file or folder\n" }
    }

    found = run_with_shots("renumber --start 1", "sh010 1-2\n", input)
    expect (found.exit_code, found.stdout) == (2, "")
    expect found.stderr.contains("--start can't be given with --shots")
  })
}

test "ranges and expand ignore a shot list" with scenarios {
  input = "sh010_0001.jpg\nsh010_0003.jpg\n"
  with_tool(() => {
    for command in ["ranges", "expand"] {
      expect run_with_shots(command, "sh010", input) == run_command(command, input)
      expect run_command("{command} --shots x", input) == run_command(command, input)
    }
  })
}

test "check passes a delivery that has what's listed, beside a plate and other shots"
    with scenarios {
  shots =
    "# name\tframes\tpasses\r\n\r\nsh010\t0001-0006x2\tkey\r\n  sh010_t02  1-2\r\n0003 7-8\r\n"
  input = frames_of([
    ("sh010_t01_key#.jpg", [1, 3, 5]),
    ("sh010_t01_plate#.jpg", [1]),
    ("sh010_t02_rim#.jpg", [1, 2]),
    ("sh010a_t01_key#.jpg", [1, 2, 3, 4]),
    ("0003/pose_#.jpg", [7, 8]),
  ])
  with_tool(() => {
    expect run_with_shots("check", shots, input)
      == CommandResult { stderr: "0 problems in 5 takes\n" }
  })
}

test "check finds lost last frames, passes and shots" with scenarios {
  shots = "sh010_t02 1001-1006 X1 X2 X3 cr2\nsh030 1-24\nsh040 1-3\n"
  input = frames_of([
    ("sh010_t01_X1_#.jpg", [1001, 1003]),
    ("sh010_t02_X1_#.jpg", [1002, 1003, 1004]),
    ("sh010_t02_X3_#.jpg", [1002, 1004]),
    ("sh040_t01_X1_#.jpg", [1]),
  ])
  with_tool(() => {
    expect run_with_shots("check", shots, "{input}\nboards/sh030.jpg\n") == CommandResult {
      exit_code: 1,
      stdout: """
        missing: sh010_t01_X*_[1002].jpg
        missing: sh010_t02_X*_[1001,1005-1006].jpg
        no pass: X2 in sh010_t02_X*_#.jpg
        no pass: cr2 in sh010_t02_X*_#.jpg
        incomplete: sh010_t02_X3_[1003].jpg
        missing: sh040_t01_X*_[0002-0003].jpg
        no take: sh030

        """,
      stderr: "7 problems in 3 takes, leaving out 1 name that isn't in a sequence of pictures\n",
    }
  })
}

test "check compares a take on twos with its listed frames" with scenarios {
  input = frames_of([
    ("sh020_key_#.jpg", [1, 2, 3, 7, 8, 9, 10, 11, 12]),
    ("sh020_fill_#.jpg", [1, 3, 7, 8, 9, 10, 11]),
  ])
  with_tool(() => {
    expect run_with_shots("check", "sh020 1-6x2,7-9,12\n", "{input}\nsh020_fill_12.jpg\n")
      == CommandResult {
        exit_code: 1,
        stdout: "missing: sh020_*_[0005].jpg\nextra: sh020_*_[0002,0010-0011].jpg\n"
          + "incomplete: sh020_fill_[0002].jpg\nmixed padding: sh020_fill_[12].jpg\n",
        stderr: "4 problems in 1 take\n",
      }
  })
}

test "check ends with each line that fits no take, though not one that's overridden"
    with scenarios {
  shots = "sh030 1\nsh010 1-9\nsh010 1-3\n[a]\\\u{1} 1\nsh030 2\n"
  with_tool(() => {
    expect run_with_shots("check", shots, frames_of([("sh010_#.jpg", [1, 3])])) == CommandResult {
      exit_code: 1,
      stdout: "missing: sh010_[0002].jpg\nno take: sh030\n"
        + `no take: \[a\]\\\x01`
        + "\nno take: sh030\n",
      stderr: "4 problems in 1 take\n",
    }
  })
}

test "a shot list doesn't join passes, so X1 and matte need a line each" with scenarios {
  input = frames_of([("sh010_X1_#.jpg", [1, 2]), ("sh010_matte_#.jpg", [1, 2])])
  with_tool(() => {
    expect run_with_shots("check", "sh010 1-2 X1 matte\n", input) == CommandResult {
      exit_code: 1,
      stdout: "no pass: matte in sh010_X*_#.jpg\nno pass: X1 in sh010_matte_#.jpg\n",
      stderr: "2 problems in 2 takes\n",
    }

    expect run_with_shots("check", "sh010_X1 1-2\nsh010_matte 1-2\n", input)
      == CommandResult { stderr: "0 problems in 2 takes\n" }
  })
}

test "renumber moves only listed takes, onto their listed frames" with scenarios {
  input = frames_of([
    ("sh010_t01_X1_#.jpg", [1, 2, 3]),
    ("sh010_t01_X2_#.jpg", [1, 2, 3]),
    ("sh020_t01_X1_#.jpg", [1, 3, 5]),
  ])
  preamble = script.preamble.utf8_lossy()
  with_tool(() => {
    expect run_with_shots("renumber", "sh010_t01_X1 1-6x2 X2\n", input) == CommandResult {
      stdout: preamble
        + "\n# sh010_t01_X*_#.jpg\nmove_pose \\\n"
        + "  'sh010_t01_X1_0003.jpg' 'sh010_t01_X1_0005.jpg' \\\n"
        + "  'sh010_t01_X2_0003.jpg' 'sh010_t01_X2_0005.jpg'\n"
        + "move_pose \\\n"
        + "  'sh010_t01_X1_0002.jpg' 'sh010_t01_X1_0003.jpg' \\\n"
        + "  'sh010_t01_X2_0002.jpg' 'sh010_t01_X2_0003.jpg'\n",
      stderr: "4 files to rename in 2 takes\n",
    }

    // An empty list has no takes, and a clash doesn't matter in one that isn't listed.
    expect run_with_shots("renumber", "", "{input}\na1.jpg\na01.jpg")
      == CommandResult { stdout: preamble, stderr: "0 files to rename in 3 takes\n" }
  })
}

test "renumber refuses a take with too few poses, and the others go ahead" with scenarios {
  input = frames_of([("sh010_t01_#.jpg", [1, 2, 4])])
    + "\nsh020_t01_01.jpg\nsh020_t01_02.jpg\nsh020_t01_04.jpg\n"
  with_tool(() => {
    expect run_with_shots("renumber", "sh010 1-4\nsh020 99-101\n", input) == CommandResult {
      exit_code: 1,
      stdout: script.preamble.utf8_lossy()
        + "\n# sh020_t01_#.jpg\n"
        + "move_pose 'sh020_t01_04.jpg' 'sh020_t01_101.jpg'\n"
        + "move_pose 'sh020_t01_02.jpg' 'sh020_t01_100.jpg'\n"
        + "move_pose 'sh020_t01_01.jpg' 'sh020_t01_099.jpg'\n",
      stderr: "frameseq: sh010_t01_#.jpg has too few poses, 3 where the list has 4, "
        + "so it's left alone\n3 files to rename in 2 takes\n",
    }
  })
}

test "renumber refuses a take that lacks a pass, and moves a listed plate" with scenarios {
  input = frames_of([("sh010_t01_key_#.jpg", [2, 3]), ("sh010_t01_plate_#.jpg", [7])])
  with_tool(() => {
    expect run_with_shots("renumber", "sh010 1-2 key matte\nsh010_t01_plate 1\n", input)
      == CommandResult {
        exit_code: 1,
        stdout: script.preamble.utf8_lossy()
          + "\n# sh010_t01_plate_#.jpg\n"
          + "move_pose 'sh010_t01_plate_0007.jpg' 'sh010_t01_plate_0001.jpg'\n",
        stderr: "frameseq: sh010_t01_key_#.jpg has no pass matte, so it's left alone\n"
          + "1 file to rename in 2 takes\n",
      }
  })
}

test "renumber gives each way that a take differs from its line, and each unfit line"
    with scenarios {
  input = "a1.jpg\na01.jpg\na5.jpg\n"
  with_tool(() => {
    for (shots, reasons) in [
      ("a 1-2", "a1.jpg and a01.jpg are the same frame, so their take is left alone"),
      ("\n[b] 1", `no take: \[b\], on line 2 of the list`),
      (
        "a 7 [x] y",
        `a#.jpg has no pass \[x\], so it's left alone`
          + "\nframeseq: a#.jpg has no pass y, so it's left alone"
          + "\nframeseq: a#.jpg has too many poses, 2 where the list has 1, so it's left alone",
      ),
    ] {
      expect run_with_shots("renumber", shots, input) == CommandResult {
        exit_code: 1,
        stdout: script.preamble.utf8_lossy(),
        stderr: "frameseq: {reasons}\n0 files to rename in 1 take\n",
      }
    }
  })
}
