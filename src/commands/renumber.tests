// renumber. shot_lists.tests has more.
import server/scenarios { CommandResult, run_command }
import /src/main { with_tool }
import /src/script

test "renumber prints a script, and leaves out a take with a clash" with scenarios {
  preamble = script.preamble.utf8_lossy()
  with_tool(() => {
    expect run_command("renumber --start 0 --width 2", "X1_00.jpg\nX1_5.jpg\nX2_5.jpg")
      == CommandResult {
        stdout: preamble
          + "\n# X*_#.jpg\nmove_pose \\\n  'X1_5.jpg' 'X1_01.jpg' \\\n  'X2_5.jpg' 'X2_01.jpg'\n",
        stderr: "2 files to rename in 1 take\n",
      }

    expect run_command("renumber", "a1.jpg\na01.jpg\na5.jpg\nb1.jpg\nb3.jpg") == CommandResult {
      exit_code: 1,
      stdout: preamble + "\n# b#.jpg\nmove_pose 'b3.jpg' 'b2.jpg'\n",
      stderr: "frameseq: a1.jpg and a01.jpg are the same frame, so their take is left alone\n"
        + "1 file to rename in 2 takes\n",
    }

    for wrong in ["--width 0", "--width 19", "--start -1", "--start 100000000000000001"] {
      expect run_command("renumber {wrong}").exit_code == 2
    }
  })
}
