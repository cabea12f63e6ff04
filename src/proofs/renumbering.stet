// What each stage of a plan has found, and why a stretch has just its poses' files.
part of renumbering

spec fn are_rising(cuts: [Int]) -> Bool {
  every later, cut in cuts {
    every earlier in 0..later { cuts[earlier] < cut }
  }
}

spec fn have_cuts(frames: [Run], cuts: [Int]) -> Bool {
  every run in frames { cuts.has(run.first) and cuts.has(run.last + 1) }
}

spec fn are_cuts(one: Take, cuts: [Int]) -> Bool {
  are_rising(cuts) and every sequence in one.sequences { have_cuts(sequence.runs, cuts) }
}

spec fn is_same_place(a: Files, b: Files) -> Bool { a.cut == b.cut and a.sequence == b.sequence }

spec fn are_distinct(files: [Files]) -> Bool {
  every later, file in files {
    every earlier in 0..later { not is_same_place(files[earlier], file) }
  }
}

// Each cut within one of a sequence's runs is among the files.
spec fn has_each_cut(frames: [Run], sequence: Int, cuts: [Int], files: [Files]) -> Bool {
  every run in frames {
    every cut, frame in cuts {
      not run.first <= frame <= run.last or any file in files {
        file.cut == cut and file.sequence == sequence and file.width == run.width
      }
    }
  }
}

// The files of one sequence.
spec fn are_files_in(frames: [Run], sequence: Size, cuts: [Int], files: [Files]) -> Bool {
  has_each_cut(frames, sequence, cuts, files)
    and (not have_own_frames(frames) or are_distinct(files))
    and every file in files {
      file.sequence == sequence and file.cut + 1 < cuts.size and any run in frames {
        run.first <= cuts[file.cut] <= run.last and run.width == file.width
      }
    }
}

// The files of the take's first `count` sequences.
spec fn are_files(one: Take, cuts: [Int], files: [Files], count: Int) -> Bool {
  (every file in files {
    file.cut + 1 < cuts.size and has_file(one, file.sequence, cuts[file.cut], file.width)
  })
    and every index, sequence in one.sequences {
      index >= count or has_each_cut(sequence.runs, index, cuts, files)
    }
}

// The files from each start to the next have one cut, and their neighbors have others.
spec fn are_starts(files: [Files], starts: [Int]) -> Bool {
  starts.size > 0
    and starts[0] == 0
    and starts[starts.size - 1] == files.size
    and every index in 0..starts.size - 1 {
      (from, to) = (starts[index], starts[index + 1])
      0 <= from < to <= files.size
        and (from == 0 or files[from - 1].cut != files[from].cut)
        and every at in from..to { files[at].cut == files[from].cut }
    }
}

spec fn is_cut_up(one: Take, cuts: [Int], files: [Files], starts: [Int]) -> Bool {
  are_cuts(one, cuts)
    and are_files(one, cuts, files, one.sequences.size)
    and are_starts(files, starts)
    and files.sorted((a, b) => a.cut < b.cut)
    and every at in 1..files.size {
      files[at - 1].cut < files[at].cut or files[at - 1].sequence < files[at].sequence
    }
}

proof fn stretch_has_its_files(one: Take, cuts: [Int], files: [Files], starts: [Int], index: Int) {
  require is_cut_up(one, cuts, files, starts), 0 <= index < starts.size - 1

  spec cut = files[starts[index]].cut
  claim every pose in cuts[cut]..cuts[cut + 1] {
    are_files_of(one, pose, files[starts[index]..starts[index + 1]])
  }

  prove are_files_of(one, cuts[cut], files[starts[index]..starts[index + 1]])
}

// The last of the rising numbers that isn't above `value`.
spec fn place_of(numbers: [Int], value: Int) -> Int {
  require numbers.size > 0, numbers[0] <= value
  decreases numbers.size
  claim 0 <= result < numbers.size and numbers[result] <= value
  claim every later in result + 1..numbers.size { value < numbers[later] }

  if numbers[numbers.size - 1] <= value {
    numbers.size - 1
  } else {
    place_of(numbers[..numbers.size - 1], value)
  }
}

proof fn pose_is_in_a_stretch(one: Take, cuts: [Int], files: [Files], starts: [Int], pose: Int) {
  require is_cut_up(one, cuts, files, starts), is_pose(one, pose)
  claim any index in 0..starts.size - 1 {
    cuts[files[starts[index]].cut] <= pose < cuts[files[starts[index]].cut + 1]
  }

  cut = place_of(cuts, pose)
  if files.find_where(file => file.cut == cut) is some(at) {
    prove files[starts[place_of(starts, at)]].cut == cut
  }
}
