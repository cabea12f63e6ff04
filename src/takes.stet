// Gathers the sequences that show the same poses under different lighting.
import graph { UnionFind }
import ./families { Family, Numbers, Role, Stem }
import ./hints { Hints }
import ./inventory { Inventory }
import ./names { Parts }
import ./notation { Sequence }
import ./passes { Reading }
import ./runs { Frame }
import ./spread

// Sequences whose names differ only in pass, extension and padding. At least one of them holds
// pictures. `before` and `after` are the text around the frame, with * for what differs.
pub data Take { before: List<u8>, after: List<u8>, sequences: List<Sequence> }

// The take's name, as it's printed.
pub fn Take.heading(self) -> List<u8> {
  claim result == notation.escaped(@before + "#" + @after)

  var text = List<u8>()
  notation.write_text(edit text, concat([@before, "#", @after]))
  text
}

pub fn Take.has_one_pose(self) -> Bool { are_all_at(@sequences, @sequences[0].runs[0].first) }

fn are_all_at(sequences: [Sequence], pose: Frame) -> Bool {
  sequences.all(one => one.runs.all(run => run.first == pose and run.last == pose))
}

// `other_file_count` is how many files are in no take.
pub data Takes { takes: List<Take>, other_file_count: Size }

// Whether the rule for passes with names reads two families alike. They have as many numbers.
fn are_read_alike(one: Numbers, other: Numbers) -> Bool {
  for index, mark in one.marks {
    if not mark.agrees_with(other.marks[index]) { return false }
  }

  one.roles == other.roles
}

// The inventory's sequences, and what's known of them. Each stem has one of the families, and each
// family has its `numbers`, unless its frames are passes.
data Archive {
  sequences: [Sequence],
  stems: List<Stem>,
  family_of: List<Size>,
  numbers: List<Numbers?>,
}

// The stems of a take that's being gathered, in order. It `is_joined` if their outlines differ.
data Group { stems: List<Size>, is_joined: Bool = false }

// With --pass, two groups are one take if they have one of these in common.
type Link =
  | outline(List<u8>)
  | with_exposures(List<u8>)         // A number may be the exposure in only some passes.
  | named_after(List<u8>, List<u8>)  // a.raw, a.raw.exr and a.raw.xmp stay together.

// Returns the text on each side of the frame, with * in place of each exposure.
fn outline(parts: Parts, roles: [Role], hints: Hints) -> (List<u8>, List<u8>) {
  var before = List<u8>(), text = List<u8>()
  for index, number in parts.numbers {
    hints.write_without_passes(edit text, parts.texts[index])
    match roles[index] {
      :frame => before = text.take()
      :exposure => text.push('*')
      :other => text.extend(number)
    }
  }

  hints.write_without_passes(edit text, parts.texts[parts.numbers.size])
  (before, text)
}

fn Archive.new(sequences: [Sequence], hints: Hints) -> Archive {
  stems = families.stems_of(sequences, hints)
  all_members = families.members_of_each(sequences, stems)
  var family_of = List<Size>.filled(stems.size, 0)
  for family, members in all_members {
    for stem in members { family_of[stem] = family }
  }

  numbers = spread.map(all_members, members => Family { sequences, stems, members }.numbers(hints))
  Archive { sequences, stems, family_of, numbers }
}

fn Archive.sequences_of(self, stem: Size) -> [Sequence] {
  @sequences[@stems[stem].first..@stems[stem].end]
}

fn Archive.has_picture(self, stem: Size) -> Bool {
  @sequences_of(stem).any(one => names.is_picture(one.after))
}

fn Archive.numbers_of(self, stem: Size) -> read Numbers {
  @numbers[@family_of[stem]] else panic("a stem in a group has numbers")
}

// Whether all of a group's pictures are shots or the like, and not frames.
fn Archive.has_only_shots(self, group: Group) -> Bool {
  group.stems.any(stem => @numbers_of(stem).frame_is_shot)
    and group.stems.all(stem => @numbers_of(stem).frame_is_shot or not @has_picture(stem))
}

fn Archive.reading(self, stem: Size) -> Reading {
  Numbers { marks, roles, .. } = @numbers_of(stem)
  Reading { parts: names.parts_of(@stems[stem].text), marks, roles }
}

// Writes a stem's outline with no padding, and a line feed for the frame. It has none if it has no
// frame.
fn Archive.write_key(self, edit key: List<u8>, stem: Size, hints: Hints, with_exposures: Bool) {
  Numbers { roles, .. } = @numbers[@family_of[stem]] else return
  text = @stems[stem].text
  var text_start = 0
  names.each_number(text, (index, start, end) => {
    hints.write_without_passes(edit key, text[text_start..start])
    match roles[index] {
      :frame => key.push('\n')
      :exposure if not with_exposures => key.push('*')
      :exposure | :other => key.extend(names.unpadded(text[start..end]))
    }

    text_start = end
  })

  hints.write_without_passes(edit key, text[text_start..])
}

pub fn of(take found: Inventory, hints: Hints) -> Takes {
  archive = Archive.new(found.sequences, hints)
  by_outline = spread.grouped(archive.stems.size, (stem, edit key) => {
    archive.write_key(edit key, stem, hints, with_exposures: false)
  })

  var groups = List<Group>()
  for stems in take by_outline { groups.push(Group { stems }) }

  // Whole groups are joined, and only now, so that names can't split what numbers put together.
  if not hints.pass_words.is_empty() {
    links = spread.map(groups, group => archive.links_of(group, hints))
    join(edit groups, links)
  }

  groups.retain(group => group.stems.any(stem => archive.has_picture(stem)))
  if hints.pass_words.is_empty() and hints.exposure != 0 {
    keys = archive.keys_by_pass_names(groups)
    join(edit groups, keys)
  }

  // Shots are left out last, and by whole takes, so that no pass stays while the others move.
  groups.retain(group => not archive.has_only_shots(group))

  var takes = spread.map(groups, group => archive.empty_take(group, hints))
  all_stems = take archive.stems
  for index, group in groups {
    edit one = takes[index]
    for stem in group.stems {
      for edit sequence in found.sequences[all_stems[stem].first..all_stems[stem].end] {
        one.sequences.push(replace(edit sequence, Sequence.empty()))
      }
    }
  }

  Takes { takes, other_file_count: found.loose.size + found.sequences.sum(one => one.file_count()) }
}

fn Archive.has_one_pose(self, group: Group) -> Bool {
  pose = @sequences_of(group.stems[0])[0].runs[0].first
  group.stems.all(stem => are_all_at(@sequences_of(stem), pose))
}

fn Archive.links_of(self, group: Group, hints: Hints) -> List<Link> {
  var links = List<Link>()
  for stem in group.stems {
    for sequence in @sequences_of(stem) {
      after = hints.cut(sequence.after).namesake else continue
      links.push(:named_after(sequence.before, after))
    }
  }

  // A sidecar such as a.raw.xmp goes with a.jpg. If there's no such picture, raw is its pass.
  is_stray = not links.is_empty() and not group.stems.any(stem => @has_picture(stem))
  links.reserve_exact(group.stems.size)
  for stem in group.stems {
    key = @key(stem, hints, with_exposures: true)
    if is_stray { links.push(:with_exposures(key + ".*")) }
    links.push(:with_exposures(key))
  }

  // No two groups have one outline, so only a stray's can match.
  var shape = @key(group.stems[0], hints, with_exposures: false)
  if is_stray { shape.extend(".*") }
  if shape.ends_with(".*") { links.push(:outline(shape)) }

  links
}

fn Archive.key(self, stem: Size, hints: Hints, with_exposures: Bool) -> List<u8> {
  var key = List<u8>()
  key.reserve(@stems[stem].text.size)
  @write_key(edit key, stem, hints, with_exposures)
  key
}

// Returns each group's keys by the rule for passes with names.
fn Archive.keys_by_pass_names(self, groups: [Group]) -> List<List<List<u8>>> {
  joining = spread.map(groups, group => {
    if @has_one_pose(group) { List<Size>() } else { group.stems }
  })

  rivals = @rivals_among(@possible_rivals(joining.flatten()))
  spread.map(joining, stems => {
    var keys = List<List<u8>>()
    for stem in stems {
      @reading(stem).add_keys(edit keys, rivals[stem].map(rival => @reading(rival)))
    }

    keys
  })
}

// To save time, this leaves out a stem if all those that have as many numbers are read alike.
fn Archive.possible_rivals(self, stems: [Size]) -> List<Size> {
  var first_with_count = Map<Size, Size>(), mixed_counts = Set<Size>()
  for stem in stems {
    count = @numbers_of(stem).roles.size
    first = first_with_count.get_or_insert(count, stem)
    if not are_read_alike(@numbers_of(first), @numbers_of(stem)) { mixed_counts.add(count) }
  }

  stems.filter(stem => mixed_counts.has(@numbers_of(stem).roles.size))
}

// Where stems may be passes with the same numbers, but aren't all read alike, each gets a list with
// one of them for each way that they're read. Any other stem's list is empty.
fn Archive.rivals_among(self, stems: [Size]) -> List<List<Size>> {
  with_same_numbers = spread.grouped(stems.size, (at, edit key) => {
    if @reading(stems[at]).loosest_key() is some(found) { key.extend(found) }
  })

  var rivals = List<List<Size>>.filled(@stems.size, [])
  for places in with_same_numbers {
    var ways = List<Size>()
    for at in places {
      if not ways.any(way => are_read_alike(@numbers_of(way), @numbers_of(stems[at]))) {
        ways.push(stems[at])
      }
    }

    if ways.size == 1 { continue }
    for at in places { rivals[stems[at]] = ways }
  }

  rivals
}

// Joins the groups that have a key in common.
fn join<K: Key + Copy>(edit groups: List<Group>, take keys: List<List<K>>) {
  var sets = UnionFind.new(), last_with_key = Map<K, Size>()
  last_with_key.reserve(keys.sum(found => found.size))
  for index, found in take keys {
    for key in take found {
      if last_with_key.put(key, index) is some(other) { _ = sets.union(index, other) }
    }
  }

  // The root of a set is its first group, which takes the stems of the others.
  for index, root in sets.labels(groups.size) {
    if root == index { continue }
    stems = groups[index].stems.take()
    groups[root].stems.append(stems)
    groups[root].is_joined = true
  }

  groups.retain(group => not group.stems.is_empty())
  for edit group in groups {
    if group.is_joined { group.stems.sort() }
  }
}

// Returns a group's take, with room for its sequences.
fn Archive.empty_take(self, group: Group, hints: Hints) -> Take {
  first = @reading(group.stems[0])
  (before, after) = if group.is_joined {
    // A * goes in place of the words that differ, unless the user has said which those are.
    (starred, roles) = passes.in_common(group.stems.map(stem => @reading(stem)))
    texts = if hints.pass_words.is_empty() {
      starred.map(text => text[..])
    } else {
      first.parts.texts
    }

    outline(Parts { texts, numbers: first.parts.numbers }, roles, hints)
  } else {
    outline(first.parts, first.roles, hints)
  }

  var sequences = List<Sequence>()
  sequences.reserve_exact(group.stems.sum(stem => @sequences_of(stem).size))
  Take { before, after: after + @shared_extension(group), sequences }
}

fn Archive.shared_extension(self, group: Group) -> [u8] {
  first = @stems[group.stems[0]].extension_of(@sequences_of(group.stems[0])[0])
  is_shared = group.stems.all(stem => {
    @sequences_of(stem).all(one => @stems[stem].extension_of(one) == first)
  })

  if is_shared { first } else { ".*" }
}
