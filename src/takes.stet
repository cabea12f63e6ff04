// Gathers the sequences that show the same poses under different lighting.
import graph { UnionFind }
import ./archive { Archive, Group }
import ./families { Numbers }
import ./headings
import ./hints { Hints }
import ./inventory { Inventory }
import ./names
import ./notation { Sequence }
import ./passes { Reading }
import ./runs { Frame }
import ./spread

// Sequences whose names differ only in pass, extension and padding. At least one of them holds
// pictures. `before` and `after` are the text around the frame, with * for what differs.
pub data Take { before: List<u8>, after: List<u8>, sequences: List<Sequence> }

// The take's name, as it's printed.
pub fn Take.heading(self) -> List<u8> {
  claim result == notation.escaped(@before + "#" + @after)

  var text = List<u8>()
  notation.write_text(edit text, concat([@before, "#", @after]))
  text
}

pub fn Take.has_one_pose(self) -> Bool { are_all_at(@sequences, @sequences[0].runs[0].first) }

fn are_all_at(sequences: [Sequence], pose: Frame) -> Bool {
  sequences.all(one => one.runs.all(run => run.first == pose and run.last == pose))
}

// `other_file_count` is how many files are in no take.
pub data Takes { takes: List<Take>, other_file_count: Size }

// Whether the rule for passes with names reads two families alike. They have as many numbers.
fn are_read_alike(one: Numbers, other: Numbers) -> Bool {
  for index, mark in one.marks {
    if not mark.agrees_with(other.marks[index]) { return false }
  }

  one.roles == other.roles
}

// With --pass, two groups are one take if they have one of these in common.
type Link =
  | outline(List<u8>)
  | with_exposures(List<u8>)         // A number may be the exposure in only some passes.
  | named_after(List<u8>, List<u8>)  // a.raw, a.raw.exr and a.raw.xmp stay together.

// Whether all of a group's pictures are shots or the like, and not frames.
fn has_only_shots(archive: Archive, group: Group) -> Bool {
  group.stems.any(stem => archive.numbers_of(stem).frame_is_shot)
    and group.stems.all(
      stem => archive.numbers_of(stem).frame_is_shot or not archive.has_picture(stem)
    )
}

fn reading(archive: Archive, stem: Size) -> Reading {
  Numbers { marks, roles, .. } = archive.numbers_of(stem)
  Reading { parts: names.parts_of(archive.stems[stem].text), marks, roles }
}

// Writes a stem's outline with no padding, and a line feed for the frame. It has none if it has no
// frame.
fn write_key(archive: Archive, edit key: List<u8>, stem: Size, hints: Hints, with_exposures: Bool) {
  Numbers { roles, .. } = archive.numbers[archive.family_of[stem]] else return
  text = archive.stems[stem].text
  var text_start = 0
  names.each_number(text, (index, start, end) => {
    hints.write_without_passes(edit key, text[text_start..start])
    match roles[index] {
      :frame => key.push('\n')
      :exposure if not with_exposures => key.push('*')
      :exposure | :other => key.extend(names.unpadded(text[start..end]))
    }

    text_start = end
  })

  hints.write_without_passes(edit key, text[text_start..])
}

pub fn of(take found: Inventory, hints: Hints) -> Takes {
  archive = Archive.new(found.sequences, hints)
  by_outline = spread.grouped(archive.stems.size, (stem, edit key) => {
    write_key(archive, edit key, stem, hints, with_exposures: false)
  })

  var groups = List<Group>()
  for stems in take by_outline { groups.push(Group { stems }) }

  // Whole groups are joined, and only now, so that names can't split what numbers put together.
  if not hints.pass_words.is_empty() {
    links = spread.map(groups, group => links_of(archive, group, hints))
    join(edit groups, links)
  }

  groups.retain(group => group.stems.any(stem => archive.has_picture(stem)))
  if hints.pass_words.is_empty() and hints.exposure != 0 {
    keys = keys_by_pass_names(archive, groups)
    join(edit groups, keys)
  }

  // Shots are left out last, and by whole takes, so that no pass stays while the others move.
  groups.retain(group => not has_only_shots(archive, group))

  var takes = spread.map(groups, group => empty_take(archive, group, hints))
  all_stems = take archive.stems
  for index, group in groups {
    edit one = takes[index]
    for stem in group.stems {
      for edit sequence in found.sequences[all_stems[stem].first..all_stems[stem].end] {
        one.sequences.push(replace(edit sequence, Sequence.empty()))
      }
    }
  }

  Takes { takes, other_file_count: found.loose.size + found.sequences.sum(one => one.file_count()) }
}

fn has_one_pose(archive: Archive, group: Group) -> Bool {
  pose = archive.sequences_of(group.stems[0])[0].runs[0].first
  group.stems.all(stem => are_all_at(archive.sequences_of(stem), pose))
}

fn links_of(archive: Archive, group: Group, hints: Hints) -> List<Link> {
  var links = List<Link>()
  for stem in group.stems {
    for sequence in archive.sequences_of(stem) {
      after = hints.cut(sequence.after).namesake else continue
      links.push(:named_after(sequence.before, after))
    }
  }

  // A sidecar such as a.raw.xmp goes with a.jpg. If there's no such picture, raw is its pass.
  is_stray = not links.is_empty() and not group.stems.any(stem => archive.has_picture(stem))
  links.reserve_exact(group.stems.size)
  for stem in group.stems {
    key = key_of(archive, stem, hints, with_exposures: true)
    if is_stray { links.push(:with_exposures(key + ".*")) }
    links.push(:with_exposures(key))
  }

  // No two groups have one outline, so only a stray's can match.
  var shape = key_of(archive, group.stems[0], hints, with_exposures: false)
  if is_stray { shape.extend(".*") }
  if shape.ends_with(".*") { links.push(:outline(shape)) }

  links
}

fn key_of(archive: Archive, stem: Size, hints: Hints, with_exposures: Bool) -> List<u8> {
  var key = List<u8>()
  key.reserve(archive.stems[stem].text.size)
  write_key(archive, edit key, stem, hints, with_exposures)
  key
}

// Returns each group's keys by the rule for passes with names.
fn keys_by_pass_names(archive: Archive, groups: [Group]) -> List<List<List<u8>>> {
  joining = spread.map(groups, group => {
    if has_one_pose(archive, group) { List<Size>() } else { group.stems }
  })

  rivals = rivals_among(archive, possible_rivals(archive, joining.flatten()))
  spread.map(joining, stems => {
    var keys = List<List<u8>>()
    for stem in stems {
      reading(archive, stem).add_keys(edit keys, rivals[stem].map(rival => reading(archive, rival)))
    }

    keys
  })
}

// To save time, this leaves out a stem if all those that have as many numbers are read alike.
fn possible_rivals(archive: Archive, stems: [Size]) -> List<Size> {
  var first_with_count = Map<Size, Size>(), mixed_counts = Set<Size>()
  for stem in stems {
    count = archive.numbers_of(stem).roles.size
    first = first_with_count.get_or_insert(count, stem)
    if not are_read_alike(archive.numbers_of(first), archive.numbers_of(stem)) {
      mixed_counts.add(count)
    }
  }

  stems.filter(stem => mixed_counts.has(archive.numbers_of(stem).roles.size))
}

// Where stems may be passes with the same numbers, but aren't all read alike, each gets a list with
// one of them for each way that they're read. Any other stem's list is empty.
fn rivals_among(archive: Archive, stems: [Size]) -> List<List<Size>> {
  with_same_numbers = spread.grouped(stems.size, (at, edit key) => {
    if reading(archive, stems[at]).loosest_key() is some(found) { key.extend(found) }
  })

  var rivals = List<List<Size>>.filled(archive.stems.size, [])
  for places in with_same_numbers {
    var ways = List<Size>()
    for at in places {
      if not ways.any(
        way => are_read_alike(archive.numbers_of(way), archive.numbers_of(stems[at]))
      ) {
        ways.push(stems[at])
      }
    }

    if ways.size == 1 { continue }
    for at in places { rivals[stems[at]] = ways }
  }

  rivals
}

// Joins the groups that have a key in common.
fn join<K: Key + Copy>(edit groups: List<Group>, take keys: List<List<K>>) {
  var sets = UnionFind.new(), last_with_key = Map<K, Size>()
  last_with_key.reserve(keys.sum(found => found.size))
  for index, found in take keys {
    for key in take found {
      if last_with_key.put(key, index) is some(other) { _ = sets.union(index, other) }
    }
  }

  // The root of a set is its first group, which takes the stems of the others.
  for index, root in sets.labels(groups.size) {
    if root == index { continue }
    stems = groups[index].stems.take()
    groups[root].stems.append(stems)
    groups[root].is_joined = true
  }

  groups.retain(group => not group.stems.is_empty())
  for edit group in groups {
    if group.is_joined { group.stems.sort() }
  }
}

// Returns a group's take, with room for its sequences.
fn empty_take(archive: Archive, group: Group, hints: Hints) -> Take {
  (before, after) = headings.of(archive, group, hints)
  var sequences = List<Sequence>()
  sequences.reserve_exact(group.stems.sum(stem => archive.sequences_of(stem).size))
  Take { before, after, sequences }
}
