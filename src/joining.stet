// Gathers stems into groups by their keys, and joins the groups that are passes of one take.
//
// A *key* is a name with its frame, its padding and the name of its pass hidden. There are two ways
// to find the name of a pass: given_passes.stet goes by --pass, and named_passes.stet by where the
// text is. Each gives every group its links, and groups that share a link are joined.
import graph { UnionFind }
import ./archive { Archive, Group, Reading }
import ./hints { Hints }
import ./names
import ./spread

pub type Link =
  | outline(List<u8>)  // This key hides the exposures too.
  // This one doesn't, since a number may be the exposure in just one pass.
  | same_numbers(List<u8>)
  | namesake(List<u8>)  // This is the a.raw of a.raw.exr and a.raw.xmp.

// Writes a name's key. A line feed stands for the frame, since no name has one. `write_text` hides
// the name of the pass in each text, and is told how many numbers come before it.
pub inline fn write_key(
  edit key: List<u8>,
  name: Reading,
  with_exposures: Bool,
  write_text: fn(edit List<u8>, Size, [u8]),
) {
  var text_start = 0
  names.each_number(name.text, (number, start, end) => {
    write_text(edit key, number, name.text[text_start..start])
    match name.roles[number] {
      :frame => key.push('\n')
      :exposure if not with_exposures => key.push('*')
      :exposure | :other => key.extend(names.unpadded(name.text[start..end]))
    }

    text_start = end
  })

  write_text(edit key, name.roles.size, name.text[text_start..])
}

// Groups the stems that differ only in their exposures, their padding and any --pass. It leaves out
// those that have no frame.
pub fn groups_of(archive: Archive, hints: Hints) -> List<Group> {
  by_outline = spread.grouped(archive.stems.size, (stem, edit key) => {
    if not archive.has_frame(stem) { return }
    write_key(edit key, archive.reading(stem), with_exposures: false, (edit out, _, text) => {
      hints.write_without_passes(edit out, text)
    })
  })

  var groups = List<Group>()
  for stems in take by_outline { groups.push(Group { stems }) }
  groups
}

// Joins the groups that have a link in common. There's a list of links for each group.
pub fn join(edit groups: List<Group>, take links: List<List<Link>>) {
  var sets = UnionFind.new(), last_with_link = Map<Link, Size>()
  last_with_link.reserve(links.sum(own => own.size))
  for index, own in take links {
    for link in take own {
      if last_with_link.put(link, index) is some(other) { _ = sets.union(index, other) }
    }
  }

  // The root of a set is its first group, which takes the stems of the others.
  for index, root in sets.labels(groups.size) {
    if root == index { continue }
    stems = groups[index].stems.take()
    groups[root].stems.append(stems)
    groups[root].is_joined = true
  }

  groups.retain(group => not group.stems.is_empty())
  for edit group in groups {
    if group.is_joined { group.stems.sort() }
  }
}
