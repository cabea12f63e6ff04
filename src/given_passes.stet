// Links the passes that --pass names.
import ./archive { Archive, Group, Reading }
import ./hints { Hints }
import ./joining { Link }
import ./names
import ./spread

// Returns each group's links.
pub fn links(archive: Archive, groups: [Group], hints: Hints) -> List<List<Link>> {
  spread.map(groups, group => links_of(archive, group, hints))
}

fn links_of(archive: Archive, group: Group, hints: Hints) -> List<Link> {
  var found = List<Link>(), pass_in_extension: [u8]? = none
  for stem in group.stems {
    for sequence in archive.sequences_of(stem) {
      namesake = hints.cut(sequence.after).namesake else continue
      found.push(:namesake(concat([sequence.before, "\n", namesake])))
      pass_in_extension = names.cut_last_extension(namesake).1
    }
  }

  found.reserve_exact(group.stems.size)
  for stem in group.stems {
    found.push(:same_numbers(key_of(archive.reading(stem), hints, with_exposures: true)))
  }

  // A sidecar such as a.raw.xmp goes with a.jpg. If there's no such picture, raw is its pass.
  if pass_in_extension is some(pass) and not archive.has_picture(group) {
    add_links_as_pass(edit found, archive, group, pass, hints)
    return found
  }

  // The groups were made by their outlines. So only such a sidecar can share this one, and only if
  // it ends in a pass.
  outline = key_of(archive.reading(group.stems[0]), hints, with_exposures: false)
  if outline.ends_with(".*") { found.push(:outline(outline)) }
  found
}

// Adds the links that a group would have if its stems ended in `pass`, as that of a.raw.exr does.
fn add_links_as_pass(
  edit found: List<Link>,
  archive: Archive,
  group: Group,
  pass: [u8],
  hints: Hints,
) {
  for index, stem in group.stems {
    text = archive.stems[stem].text + pass
    name = Reading { ..archive.reading(stem), text }
    found.push(:same_numbers(key_of(name, hints, with_exposures: true)))
    if index == 0 {
      found.push(:outline(key_of(name, hints, with_exposures: false)))
    }
  }
}

fn key_of(name: Reading, hints: Hints, with_exposures: Bool) -> List<u8> {
  var key = List<u8>()
  key.reserve(name.text.size)
  joining.write_key(edit key, name, with_exposures, (edit out, _, text) => {
    hints.write_without_passes(edit out, text)
  })

  key
}
