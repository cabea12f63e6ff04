// --pass, in check and renumber. named_passes.tests also tries it beside the rule for names.
import server/scenarios { CommandResult, run_command }
import /src/main { expect_one_take, frames_of, with_tool }
import /src/samples { Piece, spelled }
import /src/script

test "a --pass that could never match a word is refused" with scenarios {
  input =
    "sh1_key_1.jpg\nsh1_key_2.jpg\nsh1_key_3.jpg\nsh1_green_screen_1.jpg\nsh1_green_screen_3.jpg"
  with_tool(() => {
    for word in ["green_screen", "key,fill", "key2", ""] {
      found = run_command("renumber --pass key --pass={word}", input)
      expect (found.exit_code, found.stdout) == (2, "")
    }

    expect run_command("renumber --pass clés --pass 影", "clés_1.jpg\n影_1.jpg").exit_code == 0
  })
}

test "a misspelled --pass is refused" with scenarios {
  input = frames_of([("sh010_key_#.jpg", [1, 2, 3]), ("sh010_fill_#.jpg", [1, 3])])
  with_tool(() => {
    for command in ["renumber", "check"] {
      expect run_command("{command} --pass key --pass flil", input) == CommandResult {
        exit_code: 2,
        stderr: "frameseq: --pass flil isn't a whole word of any listed name\n",
      }
    }

    for command in ["ranges", "expand"] {
      expect run_command("{command} --pass flil", input) == run_command(command, input)
    }
  })
}

test "check and renumber go on just when each --pass is a word of some name" (
  drawn: List<List<Piece<12>>>,
) with scenarios {
  pieces = ["key", "KEY", "fill", "é", "s", "_", "/", "1", "20", ".jpg", ".txt", " "]
  input = drawn.map(name => spelled(pieces, name.first_items(6))).join("\n")
  listed_words = input.lower_ascii().split_in(ascii_set("_/012. \n")).list()
  with_tool(() => {
    for words in [["Key", "fill"], ["keys", "jpg"], ["fillé", "s"], ["key", "key"]] {
      for command in ["check", "renumber"] {
        found = run_command("{command} --pass {words[0]} --pass {words[1]}", input)
        is_known = words.all(word => listed_words.has(word.lower_ascii()))
        expect ((found.exit_code, found.stdout) == (2, "")) == not is_known
        for word in words {
          expect found.stderr.contains("--pass {word} ") == not listed_words.has(word.lower_ascii())
        }
      }
    }
  })
}

test "--pass can say that the number after a shot or take word is a frame" with scenarios {
  input = ["cam_01", "cam_02", "cam_03", "key_01", "key_03"].map(end => "sh010_{end}.jpg\n")
  with_tool(() => {
    expect run_command("check --pass CAM --pass key", input.join("")) == CommandResult {
      exit_code: 1,
      stdout: "incomplete: sh010_key_[02].jpg\n",
      stderr: "1 problem in 1 take\n",
    }
  })
}

test "--pass counts before the last extension, even if it's a kind of picture" with scenarios {
  with_tool(() => {
    expect_one_take("--pass raw --pass graded", "sh010.#.raw.exr", "sh010.#.graded.exr")
    expect_one_take("--pass hdr --pass sdr", "fox.#.hdr.exr", "fox.#.sdr.exr")
  })
}

test "a raw file's sidecar moves with it, though raw is also a --pass" with scenarios {
  input = frames_of([
    ("fox_#.raw", [1, 3]),
    ("fox_#.raw.xmp", [3]),
    ("sh010.#.raw.exr", [1, 2, 3]),
    ("sh010.#.graded.exr", [1, 3]),
  ])
  with_tool(() => {
    expect run_command("renumber --pass raw --pass graded", input) == CommandResult {
      stdout: script.preamble.utf8_lossy()
        + "\n# fox_#.*\nmove_pose \\\n"
        + "  'fox_0003.raw' 'fox_0002.raw' \\\n"
        + "  'fox_0003.raw.xmp' 'fox_0002.raw.xmp'\n",
      stderr: "2 files to rename in 2 takes\n",
    }
  })
}

test "passes whose names follow an episode need --pass" with scenarios {
  input = frames_of([
    ("E01/key/sh010_#.jpg", [1, 2, 3]),
    ("E01/fill/sh010_#.jpg", [1, 3]),
    ("E02/key/sh010_#.jpg", [1, 2]),
    ("E02/fill/sh010_#.jpg", [1, 2]),
  ])
  with_tool(() => {
    expect run_command("check", input).stderr == "1 problem in 4 takes\n"
    expect run_command("check --pass key --pass fill", input) == CommandResult {
      exit_code: 1,
      stdout: "incomplete: E01/fill/sh010_[0002].jpg\n",
      stderr: "1 problem in 2 takes\n",
    }

    expect_one_take("--pass key --pass fill", "e01sh010_key_#.jpg", "e01sh010_fill_#.jpg")
  })
}
