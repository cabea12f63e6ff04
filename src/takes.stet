// Gathers the sequences that show the same poses under different lighting, and leaves out the rest.
import ./archive { Archive, Group }
import ./given_passes
import ./headings
import ./hints { Hints }
import ./inventory { Inventory }
import ./joining
import ./named_passes
import ./notation { Sequence }
import ./spread

// Sequences whose names differ only in pass, extension and padding. At least one of them holds
// pictures. `before` and `after` are the text around the frame, with * for what differs.
pub data Take { before: List<u8>, after: List<u8>, sequences: List<Sequence> }

// The take's name, as it's printed.
pub fn Take.heading(self) -> List<u8> {
  claim result == notation.escaped(@before + "#" + @after)

  var text = List<u8>()
  notation.write_text(edit text, concat([@before, "#", @after]))
  text
}

pub fn Take.has_one_pose(self) -> Bool {
  pose = @sequences[0].runs[0].first
  @sequences.all(one => one.has_only(pose))
}

// `other_file_count` is how many files are in no take.
pub data Takes { takes: List<Take>, other_file_count: Size }

pub fn of(take found: Inventory, hints: Hints) -> Takes {
  archive = Archive.new(found.sequences, hints)
  var groups = joining.groups_of(archive, hints)

  // Whole groups are joined, and only now, so that names can't split what numbers put together.
  if not hints.pass_words.is_empty() {
    links = given_passes.links(archive, groups, hints)
    joining.join(edit groups, links)
  } else if hints.exposure != 0 {
    links = named_passes.links(archive, groups)
    joining.join(edit groups, links)
  }

  // Groups are left out last, and whole, so that no pass stays while the others move.
  groups.retain(group => is_take(archive, group))

  var takes = spread.map(groups, group => empty_take(archive, group, hints))
  all_stems = take archive.stems
  for index, group in groups {
    edit one = takes[index]
    for stem in group.stems {
      for edit sequence in found.sequences[all_stems[stem].first..all_stems[stem].end] {
        one.sequences.push(replace(edit sequence, Sequence.empty()))
      }
    }
  }

  Takes { takes, other_file_count: found.loose.size + found.sequences.sum(one => one.file_count()) }
}

// A take needs a picture whose number is a frame, and not a shot's or the like.
fn is_take(archive: Archive, group: Group) -> Bool {
  group.stems.any(
    stem => archive.stems[stem].has_picture and not archive.numbers_of(stem).frame_is_shot
  )
}

// Returns a group's take, with room for its sequences.
fn empty_take(archive: Archive, group: Group, hints: Hints) -> Take {
  (before, after) = headings.of(archive, group, hints)
  var sequences = List<Sequence>()
  sequences.reserve_exact(group.stems.sum(stem => archive.sequences_of(stem).size))
  Take { before, after, sequences }
}
