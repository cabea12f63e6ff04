// What's known of a listing's sequences while they're gathered into takes.
import ./families { Family, Numbers, Role, Stem }
import ./hints { Hints }
import ./marking { Mark }
import ./notation { Sequence }
import ./spread

// Each stem is in one family, and each family has its `numbers`, unless its frames are exposures.
pub data Archive {
  sequences: [Sequence],
  stems: List<Stem>,
  family_of: List<Size>,
  numbers: List<Numbers?>,
}

// The stems of a take that's being gathered, in order. It `is_joined` if their outlines differ.
pub data Group { stems: List<Size>, is_joined: Bool = false }

// A stem's text, and the mark and the role of each of its numbers.
pub data Reading { text: [u8], marks: [Mark], roles: [Role] }

pub fn Archive.new(sequences: [Sequence], hints: Hints) -> Archive {
  stems = families.stems_of(sequences, hints)
  all_members = families.members_of_each(sequences, stems)
  var family_of = List<Size>.filled(stems.size, 0)
  for family, members in all_members {
    for stem in members { family_of[stem] = family }
  }

  numbers = spread.map(all_members, members => Family { sequences, stems, members }.numbers(hints))
  Archive { sequences, stems, family_of, numbers }
}

pub fn Archive.sequences_of(self, stem: Size) -> [Sequence] {
  @sequences[@stems[stem].first..@stems[stem].end]
}

pub fn Archive.has_frame(self, stem: Size) -> Bool { @numbers[@family_of[stem]] is not none }

pub fn Archive.numbers_of(self, stem: Size) -> read Numbers {
  @numbers[@family_of[stem]] else panic("a stem in a group has numbers")
}

pub fn Archive.reading(self, stem: Size) -> Reading {
  Numbers { marks, roles, .. } = @numbers_of(stem)
  Reading { text: @stems[stem].text, marks, roles }
}

pub fn Archive.has_picture(self, group: Group) -> Bool {
  group.stems.any(stem => @stems[stem].has_picture)
}

pub fn Archive.has_one_pose(self, group: Group) -> Bool {
  pose = @sequences_of(group.stems[0])[0].runs[0].first
  group.stems.all(stem => @sequences_of(stem).all(one => one.has_only(pose)))
}
