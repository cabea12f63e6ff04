// check. shot_lists.tests has more.
import server/scenarios { CommandResult, run_command }
import /src/main { frames_of, run_with_shots, with_tool }
import /src/samples { one_to }

test "check ends with 1 if it finds a problem" with scenarios {
  input = "key_1.jpg\nkey_2.jpg\nfill_1.jpg\nnotes\n"
  left_out = "leaving out 1 name that isn't in a sequence of pictures"
  with_tool(() => {
    expect run_command("check", input)
      == CommandResult { stderr: "0 problems in 2 takes, {left_out}\n" }
    expect run_command("check --pass key --pass fill", input) == CommandResult {
      exit_code: 1,
      stdout: "incomplete: fill_[2].jpg\n",
      stderr: "1 problem in 1 take, {left_out}\n",
    }

    expect run_command("check --exposure 0", "X1_1.jpg\nX1_2.jpg\nX2_1.jpg")
      == CommandResult { stderr: "0 problems in 2 takes\n" }
  })
}

test "a .sr2 and a .hif are pictures" with scenarios {
  input = frames_of([
    ("sh010/hif/#.HIF", [1, 2]),
    ("sh010/jpg/#.jpg", [1, 2, 3]),
    ("sh010/raw/#.sr2", [1, 3]),
  ])
  with_tool(() => {
    expect run_command("check", input) == CommandResult {
      exit_code: 1,
      stdout: "incomplete: sh010/hif/[0003].HIF\nincomplete: sh010/raw/[0002].sr2\n",
      stderr: "2 problems in 1 take\n",
    }
  })
}

test "each of check's lines of frames can have a step" with scenarios {
  with_tool(() => {
    on_fours = frames_of([
      ("sh010_t01_X1_#.jpg", [1, 3, 5, 7, 9, 11, 13, 15, 17]),
      ("sh010_t01_X2_#.jpg", [1, 5, 9, 13, 17]),
    ])
    expect run_command("check", on_fours) == CommandResult {
      exit_code: 1,
      stdout: "missing: sh010_t01_X*_[0002-0016x2].jpg\n"
        + "incomplete: sh010_t01_X2_[0003-0015x4].jpg\n",
      stderr: "2 problems in 1 take\n",
    }

    on_ones = frames_of([("sh020_t01_X1_#.jpg", one_to(12))])
    expect run_with_shots("check", "sh020 1-24x2\n", on_ones) == CommandResult {
      exit_code: 1,
      stdout: "missing: sh020_t01_X*_[0013-0023x2].jpg\nextra: sh020_t01_X*_[0002-0012x2].jpg\n",
      stderr: "2 problems in 1 take\n",
    }

    usual = frames_of([("sh030_t01_X1_#.jpg", [1, 3, 5, 7]), ("sh030_t01_X2_#.jpg", [1, 3, 5, 7])])
    short = frames_of([("sh030_t01_X3_#.jpg", [1, 3, 5, 7])], width: 2)
    expect run_command("check", "{usual}\n{short}") == CommandResult {
      exit_code: 1,
      stdout: "missing: sh030_t01_X*_[0002,0004,0006].jpg\n"
        + "mixed padding: sh030_t01_X3_[01-07x2].jpg\n",
      stderr: "2 problems in 1 take\n",
    }
  })
}
