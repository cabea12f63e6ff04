// ranges and expand.
import server/scenarios { CommandResult, run_command, write_file }
import /src/main { frames_of, with_tool }

test "ranges infers the frame, unless it's told" with scenarios {
  input = "1_5.jpg\n2_5.jpg\nnotes"
  with_tool(() => {
    expect run_command("ranges", input) == CommandResult { stdout: "[1-2]_5.jpg\nnotes\n" }
    expect run_command("ranges --frame 1", input)
      == CommandResult { stdout: "1_[5].jpg\n2_[5].jpg\nnotes\n" }
    expect run_command("ranges --frame 0", input).exit_code == 2
    expect run_command("ranges") == CommandResult {}
  })
}

test "ranges writes frames on twos as one range" with scenarios {
  on_twos = List.filled_by(12, index => 1001 + 2 * index)
  input = frames_of([
    ("sh020_t01_X1_#.cr2", on_twos.filter(frame => frame != 1013)),
    ("sh020_t01_X2_#.cr2", on_twos),
  ])
  with_tool(() => {
    expect run_command("ranges", input) == CommandResult {
      stdout: "sh020_t01_X1_[1001-1011x2,1015-1023x2].cr2\nsh020_t01_X2_[1001-1023x2].cr2\n",
    }
  })
}

test "a range with no step gives up neither end" with scenarios {
  input = frames_of([
    ("a_#.jpg", [1, 3, 5, 7, 9, 11, 13, 15, 17, 19, 21, 23, 25, 26, 27, 28, 29, 30]),
    ("b_#.jpg", [1, 2, 3, 4, 6, 8, 10]),
    ("c_#.jpg", [1, 2, 3, 4, 6, 8, 10, 12]),
    ("d_#.jpg", [1, 3, 5, 7, 8, 10, 12, 14]),
  ])
  with_tool(() => {
    expect run_command("ranges", input) == CommandResult {
      stdout: """
        a_[0001-0023x2,0025-0030].jpg
        b_[0001-0004,0006,0008,0010].jpg
        c_[0001-0004,0006-0012x2].jpg
        d_[0001,0003,0005,0007-0008,0010,0012,0014].jpg

        """,
    }
  })
}

test "steps are taken from the left, and need four frames" with scenarios {
  input = frames_of(
    [
      ("a_#.jpg", [1, 3, 5, 7, 10, 13, 16]),
      ("b_#.jpg", [1, 3, 5, 8, 11, 14]),
      ("c_#.jpg", [19, 16, 13, 10, 7, 5, 3, 1]),
      ("d_#.jpg", [1, 3, 5]),
    ],
    width: 3,
  )
  with_tool(() => {
    expect run_command("ranges", input) == CommandResult {
      stdout: """
        a_[001-007x2,010,013,016].jpg
        b_[001,003,005-014x3].jpg
        c_[001-007x2,010-019x3].jpg
        d_[001,003,005].jpg

        """,
    }
  })
}

test "a step isn't padded, and the frames of its range may gain a digit" with scenarios {
  boards = frames_of([("boards/sh#.jpg", List.filled_by(12, index => 10 + 10 * index))], width: 3)
  walk = frames_of([("walk_#.png", [2, 4, 6, 8, 10, 12])], width: 1)
  input = "{boards}\n{walk}\n"
  with_tool(() => {
    found = run_command("ranges", input)
    expect found == CommandResult { stdout: "boards/sh[010-120x10].jpg\nwalk_[2-12x2].png\n" }
    expect run_command("expand", found.stdout) == CommandResult { stdout: input }
  })
}

test "expand reads a file or standard input" with scenarios {
  with_tool(() => {
    expect run_command("expand folded") == CommandResult { stdout: "a09.png\na10.png\nnotes\n" }
    expect run_command("expand", input: "[1-2]\n") == CommandResult { stdout: "1\n2\n" }
    expect run_command("expand -", input: "") == CommandResult {}
  })
}

test "expand reads a range with a step, if it ends on one" with scenarios {
  with_tool(() => {
    expect run_command("expand", input: "a[06-12x2]\n[1-8x2]\n") == CommandResult {
      exit_code: 2,
      stdout: "a06\na08\na10\na12\n",
      stderr: "frameseq: line 2: a range has to end on one of its steps\n",
    }
  })
}

test "ranges escapes brackets and drops repeats, and expand reads escapes" with scenarios {
  with_tool(() => {
    write_file(
      "listing",
      """
        notes.txt
        fox [a]_0002.jpg
        fox [a]_0001.jpg
        fox [a]_0001.jpg

        fox [a]_03.jpg
        fox [a]_0001.cr2

        """,
    )
    expect run_command("ranges listing") == CommandResult {
      stdout: "fox \\[a\\]_[0001].cr2\nfox \\[a\\]_[0001-0002,03].jpg\nnotes.txt\n",
    }

    expect run_command("expand", "a\\[1\\]_[08-10,7].png\n\nwalk_[2-12x5].png\nread\\x09me\n")
      == CommandResult {
        stdout: "a[1]_08.png\na[1]_09.png\na[1]_10.png\na[1]_7.png\n"
          + "walk_2.png\nwalk_7.png\nwalk_12.png\nread\tme\n",
      }
  })
}

test "expand prints nothing after a bad line" with scenarios {
  with_tool(() => {
    expect run_command("expand", "a[06-12x2].jpg\nb[1-8x2].jpg\nc[1].jpg\n") == CommandResult {
      exit_code: 2,
      stdout: "a06.jpg\na08.jpg\na10.jpg\na12.jpg\n",
      stderr: "frameseq: line 2: a range has to end on one of its steps\n",
    }
  })
}
