// renumber. shot_lists.tests has more.
import server/scenarios { CommandResult, run_command }
import /src/main { frames_of, takes_per_batch, with_tool }
import /src/script

test "renumber prints a script, and leaves out a take with a clash" with scenarios {
  preamble = script.preamble.utf8_lossy()
  with_tool(() => {
    expect run_command("renumber --start 0 --width 2", "X1_00.jpg\nX1_5.jpg\nX2_5.jpg")
      == CommandResult {
        stdout: preamble
          + "\n# X*_#.jpg\nmove_pose \\\n  'X1_5.jpg' 'X1_01.jpg' \\\n  'X2_5.jpg' 'X2_01.jpg'\n",
        stderr: "2 files to rename in 1 take\n",
      }

    expect run_command("renumber", "a1.jpg\na01.jpg\na5.jpg\nb1.jpg\nb3.jpg") == CommandResult {
      exit_code: 1,
      stdout: preamble + "\n# b#.jpg\nmove_pose 'b3.jpg' 'b2.jpg'\n",
      stderr: "frameseq: a1.jpg and a01.jpg are the same frame, so their take is left alone\n"
        + "1 file to rename in 2 takes\n",
    }

    for wrong in ["--width 0", "--width 19", "--start -1", "--start 100000000000000001"] {
      expect run_command("renumber {wrong}").exit_code == 2
    }
  })
}

test "each of many takes gets its own moves, whichever others are refused" with scenarios {
  var input = "", moves = "", clashes = ""
  count = takes_per_batch + 20
  for index in 0..count {
    shot = "sh{index.zero_pad(3)}_"
    last = 3 + index % 7
    input.add("{shot}1.jpg\n{shot}{last}.jpg\n")
    if index % 130 == 5 {
      input.add("{shot}01.jpg\n")
      clashes.add("frameseq: {shot}1.jpg and {shot}01.jpg are the same frame, ")
      clashes.add("so their take is left alone\n")
    } else {
      moves.add("\n# {shot}#.jpg\nmove_pose '{shot}{last}.jpg' '{shot}2.jpg'\n")
    }
  }

  with_tool(() => {
    expect run_command("renumber", input) == CommandResult {
      exit_code: 1,
      stdout: script.preamble.utf8_lossy() + moves,
      stderr: clashes + "{count - 3} files to rename in {count} takes\n",
    }
  })
}

test "the poses that go up move first, and a quote in a name is escaped" with scenarios {
  input = frames_of([("it's_X1_#.jpg", [1, 2, 9]), ("it's_X2_#.jpg", [1, 9])], width: 1)
  moves = [
    "",
    "# it's_X*_#.jpg",
    `move_pose 'it'\''s_X1_2.jpg' 'it'\''s_X1_04.jpg'`,
    `move_pose \`,
    `  'it'\''s_X1_1.jpg' 'it'\''s_X1_03.jpg' \`,
    `  'it'\''s_X2_1.jpg' 'it'\''s_X2_03.jpg'`,
    `move_pose \`,
    `  'it'\''s_X1_9.jpg' 'it'\''s_X1_05.jpg' \`,
    `  'it'\''s_X2_9.jpg' 'it'\''s_X2_05.jpg'`,
  ]
  with_tool(() => {
    expect run_command("renumber --start 3 --width 2", input) == CommandResult {
      stdout: script.preamble.utf8_lossy() + moves.join("\n") + "\n",
      stderr: "5 files to rename in 1 take\n",
    }
  })
}

test "a clash in one shot doesn't stop the next" with scenarios {
  input = "sh010_0001.jpg\nsh010_001.jpg\nsh010_0003.jpg\nsh020_0001.jpg\nsh020_0003.jpg\n"
  with_tool(() => {
    expect run_command("renumber", input) == CommandResult {
      exit_code: 1,
      stdout: script.preamble.utf8_lossy()
        + "\n# sh020_#.jpg\nmove_pose 'sh020_0003.jpg' 'sh020_0002.jpg'\n",
      stderr: "frameseq: sh010_001.jpg and sh010_0001.jpg are the same frame, "
        + "so their take is left alone\n1 file to rename in 2 takes\n",
    }
  })
}
