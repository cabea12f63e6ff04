// When e marks an episode, and when an exposure.
import server/scenarios { CommandResult, run_command }
import /src/main { expect_one_take, frames_of, run_with_shots, with_tool }
import /src/samples { Small, one_to }
import /src/script

test "each episode is a take of its own, but e may still mark an exposure" with scenarios {
  input = frames_of([
    ("E1/sh020_#.jpg", [1, 2, 3]),
    ("E2/sh020_#.jpg", [1, 2]),
    ("s01e01_sh010_t01_X1_#.jpg", [1, 2, 3, 4]),
    ("s01e02_sh010_t01_X1_#.jpg", [1, 3]),
    ("sh030/e01/sh030_#.jpg", [1, 2, 3]),
    ("sh030/e02/sh030_#.jpg", [1, 2]),
  ])
  with_tool(() => {
    expect run_command("check", input) == CommandResult {
      exit_code: 1,
      stdout: """
        incomplete: E2/sh020_[0003].jpg
        missing: s01e02_sh010_t01_X*_[0002].jpg
        incomplete: sh030/e02/sh030_[0003].jpg

        """,
      stderr: "3 problems in 4 takes\n",
    }
  })
}

test "a shot list puts one episode on twos, and leaves the other" with scenarios {
  input = frames_of([("E01_sh010_X1_#.jpg", [1, 2, 3]), ("E02_sh010_X1_#.jpg", [1, 2, 3])])
  with_tool(() => {
    expect run_with_shots("renumber", "E01_sh010 1-3\nE02_sh010 1-6x2\n", input) == CommandResult {
      stdout: script.preamble.utf8_lossy()
        + "\n# E02_sh010_X*_#.jpg\n"
        + "move_pose 'E02_sh010_X1_0003.jpg' 'E02_sh010_X1_0005.jpg'\n"
        + "move_pose 'E02_sh010_X1_0002.jpg' 'E02_sh010_X1_0003.jpg'\n",
      stderr: "2 files to rename in 2 takes\n",
    }
  })
}

test "--exposure can say that what looks like an episode is an exposure" with scenarios {
  with_tool(() => expect_one_take("--exposure 3", "E01/sh010_#.jpg", "E02/sh010_#.jpg"))
}

// W is a word, and E its number. N is the pass's name. A frame doesn't count as the shot, so the
// options under `unless`, which change the frame, give the opposite of `is_before_shot`.
table EpisodeLayout | text: Str            | is_before_shot: Bool | unless: Str {
  season            | "s01WE_sh010_N_#"    | true                 | "--frame 2"
  folders           | "W_E/N/Shot-7/#"     | true                 | ""
  touching          | "WEsh010_N_#"        | true                 | "--frame 2"
  after_take        | "t1_N_W_E_SH010_#"   | true                 | "--frame 2"
  repeated          | "E/WE_sh010_N_#"     | true                 | "--frame 2"
  after_frame       | "shot_#_WE_sh010_N"  | true                 | "--frame 2,--exposure 3"
  no_frame          | "N/WE_sh010"         | true                 | ""
  after_shot        | "sh010/WE/sh010_N_#" | false                | ""
  shot_is_frame     | "WE_N_shot_#"        | false                | "--frame 2,--exposure 1"
  no_shot           | "WE_sc010_fish7_N_#" | false                | ""
}

data Episode { number: Small, width: Int where 1 <= it <= 2, lost_frame: Small }

fn Episode.listing(self, layout: EpisodeLayout) -> Text {
  pattern = layout.text.replace("E", @number.zero_pad(@width)) + ".jpg"
  frames = one_to(12).filter(frame => frame != @lost_frame)
  listed = frames_of([(pattern, frames)])
  ["fox", "owl"].map(name => listed.replace("N", name)).join("\n")
}

fn expect_e_like_its_twin(episodes: [Episode], layout: EpisodeLayout, word: Str) {
  input = episodes.map(episode => episode.listing(layout)).join("\n")
  has_two_digits = episodes.all(episode => episode.width == 2 or episode.number >= 10)
  for options in ["", "--exposure 0", "--exposure 1", "--exposure 3", "--frame 2", "--pass fox"] {
    is_opposite = options != "" and layout.unless.contains(options)
    twin = if has_two_digits and layout.is_before_shot != is_opposite { "EP" } else { "EX" }
    expected = run_command("check {options}", input.replace("W", twin))
    expect run_command("check {options}", input.replace("W", word))
      == CommandResult { ..expected, stdout: expected.stdout.replace(twin, word) }
  }
}

test "e counts as ep does if it has two digits and comes before the shot, or else as ex does" (
  drawn: List<Episode>,
  layout: EpisodeLayout,
  is_capital: Bool,
) with scenarios {
  word = if is_capital { "E" } else { "e" }
  with_tool(() => expect_e_like_its_twin(drawn.first_items(3), layout, word))
}

test "e is read rightly in every layout, with one to three episodes" with scenarios {
  with_tool(() => {
    for layout in EpisodeLayout.all {
      episodes = [10, 12, 3].map(number => Episode { number, width: 1, lost_frame: 2 })
      for count in 1..=3 { expect_e_like_its_twin(episodes[..count], layout, "e") }
    }
  })
}
