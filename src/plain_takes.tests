// The plain version of takes.of, which works everything out again for each sequence, on one core.
import graph { UnionFind }
import ./families { Role }
import ./headings
import ./hints { Hints }
import ./inference { ExposurePosition }
import ./inventory { Inventory }
import ./marking { Mark }
import ./names { Parts, without_padding }
import ./notation { Sequence }
import ./runs { value_of }
import ./takes { Take, Takes }

type Roles = List<Role>

data Member { sequence: Sequence, stem: List<u8>, roles: Roles, episodes: Set<Size>, is_shot: Bool }

// A take that's being gathered. Its `after` has no extension yet.
data Group { before: List<u8>, after: List<u8>, members: List<Member> }

// Passes are numbered from 0 or 1, so even if some are lost, the lowest number is below this.
const first_pass_limit = 10

// Returns which number tells the passes of a family apart. Without a word to go by, it's better to
// mistake a take for a pass than the other way around, since that can't split a pose.
fn likeliest_exposure(family: [Parts], marks: [Mark], frame: Size) -> Size? {
  var guess: Size? = none
  for number in reverse 0..family[0].numbers.size {
    if number == frame { continue }
    if family.all(parts => value_of(parts.numbers[number]) >= first_pass_limit) { continue }
    match marks[number] {
      :exposure => return number
      :unmarked => if guess is none and varies(family, number) { guess = number }
      :shot_or_take | :episode => {}
    }
  }

  guess
}

fn varies(family: [Parts], number: Size) -> Bool {
  family.any(parts => value_of(parts.numbers[number]) != value_of(family[0].numbers[number]))
}

// Returns what each number of a family counts.
fn roles_of(family: [Parts], marks: [Mark], frame: Size, chosen: ExposurePosition?) -> List<Role> {
  count = family[0].numbers.size
  picked = match chosen {
    some(position) => if 1 <= position <= count { count - position } else { none }
    none => likeliest_exposure(family, marks, frame)
  }

  exposures = List.filled_by(count, number => number).filter(number => {
    is_marked = marks[number] is :exposure
    number != frame and (number == picked or (is_marked and chosen is none))
  })

  List.filled_by(count, number => {
    if number == frame { return Role.frame }
    if exposures.has(number) { return Role.exposure }

    // A pass's folder often repeats one of its numbers.
    is_repeat = marks[number] is not :shot_or_take
      and varies(family, number)
      and exposures.any(known => {
        family.all(parts => value_of(parts.numbers[number]) == value_of(parts.numbers[known]))
      })

    if is_repeat { Role.exposure } else { Role.other }
  })
}

fn write_without_passes(edit out: List<u8>, text: [u8], pass_words: [Text]) {
  for word in text.chunks_by(names.is_word_byte) {
    is_pass = pass_words.any(known => word.equals_no_case_ascii(known))
    if is_pass { out.push('*') } else { out.extend(word) }
  }
}

// Returns the text on each side of the frame, with * in place of each exposure.
fn outline(parts: Parts, roles: [Role], pass_words: [Text]) -> (List<u8>, List<u8>) {
  var before = List<u8>(), text = List<u8>()
  for index, number in parts.numbers {
    write_without_passes(edit text, parts.texts[index], pass_words)
    match roles[index] {
      :frame => before = text.take()
      :exposure => text.push('*')
      :other => text.extend(number)
    }
  }

  write_without_passes(edit text, parts.texts[parts.numbers.size], pass_words)
  (before, text)
}

// In `pose7/light1.jpg` the only number that could be a frame is a pass.
fn frame_is_exposure(family: [Sequence], hints: Hints) -> Bool {
  before = family[0].before
  word = names.cut_last_word(before).1
  all = family.flat_map(sequence => sequence.runs)
  variety = List
    .filled_by(100, value => value)
    .count(value => all.any(run => run.first <= value <= run.last))
  is_frame = hints.frame is not none
    or hints.exposure is not none
    or hints.pass_words.any(known => word.equals_no_case_ascii(known))
    or (variety >= 10 and names.ends_with_separator(before))
  all.all(run => run.width <= 2 and run.last < 100 and run.first < first_pass_limit)
    and not is_frame
}

// In `boards/sh010.jpg` the only number that could be a frame is a shot.
fn frame_is_shot(family: [Sequence], hints: Hints) -> Bool {
  before = family[0].before
  word = names.cut_last_word(before).1
  var numbers = List<Text>()
  for run in family.flat_map(sequence => sequence.runs) {
    for value in run.first..=run.last { numbers.push(value.zero_pad(run.width)) }
  }

  variety = Set.of(numbers.map(number => value_of(number))).size
  is_frame = hints.frame is not none
    or hints.pass_words.any(known => word.equals_no_case_ascii(known))
    or (variety >= 10 and names.ends_with_separator(before))
  (word.lower_ascii() == "sh".bytes or numbers.all(number => number.size <= 3)) and not is_frame
}

// In a picture such as a.raw.exr, a --pass comes before the extension.
fn cut_extension(after: [u8], pass_words: [Text]) -> (List<u8>, List<u8>) {
  if names.is_picture(after)
      and after.split('.').list() is [_, .., word, last]
      and pass_words.any(known => word.equals_no_case_ascii(known)) {
    return (after.cut_last('.').0, concat([".", last]))
  }

  (stem, extension) = names.cut_extension(after)
  (stem, extension)
}

fn stem_of(sequence: Sequence, pass_words: [Text] = []) -> List<u8> {
  concat([sequence.before, "0", cut_extension(sequence.after, pass_words).0])
}

// Whether e marks this number of a family, and counts as ep does.
fn is_episode(family: [Sequence], number: Size, frame: Size) -> Bool {
  stem = stem_of(family[0])
  words =
    names.parts_of(stem).texts.map(text => names.cut_last_word(text).1.utf8_lossy().lower_ascii())
  shot = List.filled_by(words.size - 1, at => at != frame and words[at] is "sh" | "shot").find(true)
  if words[number] != "e" or number >= (shot else 0) { return false }

  var has_two_digits = true
  for sequence in family {
    sequence.each_name(name => {
      if names.parts_of(name).numbers[number].size < 2 { has_two_digits = false }
    })
  }

  has_two_digits
}

fn mark_of(text: [u8], marks_episode: Bool) -> Mark {
  if marks_episode { marking.mark_after("ep") } else { marking.mark_after(text) }
}

data Outline { before: List<u8>, after: List<u8>, roles: Roles, episodes: Set<Size>, is_shot: Bool }

// Returns each sequence's outline, or none if its family's numbers are passes.
fn outlines(sequences: [Sequence], hints: Hints) -> List<Outline?> {
  stems = sequences.map(sequence => stem_of(sequence, hints.pass_words))
  var families = Map<(List<u8>, List<u8>), List<Size>>()
  for index, stem in stems {
    key = (names.template_of(sequences[index].before), names.template_of(stem))
    families.get_or_insert(key, []).push(index)
  }

  var found = List<Outline?>.filled(sequences.size, none)
  for _, members in families {
    related = members.map(member => sequences[member])
    family = members.map(member => names.parts_of(stems[member]))
    frame = names.parts_of(related[0].before).numbers.size
    numbers = List.filled_by(family[0].numbers.size, at => Size(at))
    episodes = Set.of(numbers.filter(at => is_episode(related, at, frame)))
    marks = numbers.map(at => mark_of(family[0].texts[at], episodes.has(at)))
    if marks[frame] is :exposure and frame_is_exposure(related, hints) { continue }
    roles = roles_of(family, marks, frame, hints.exposure)
    is_shot = marks[frame] is :shot_or_take and frame_is_shot(related, hints)
    for index, member in members {
      (before, after) = outline(family[index], roles, hints.pass_words)
      found[member] = Outline { before, after, roles, episodes, is_shot }
    }
  }

  found
}

pub fn takes_of(take found: Inventory, hints: Hints) -> Takes {
  var by_outline = Map<(List<u8>, List<u8>), Group>(), other_file_count = found.loose.size
  outlined = outlines(found.sequences, hints)
  for index, sequence in take found.sequences {
    Outline { before, after, roles, episodes, is_shot } = outlined[index] else {
      other_file_count += sequence.file_count()
      continue
    }

    key = (without_padding(before), without_padding(after))
    edit group = by_outline.get_or_insert_by(key, () => Group { before, after, members: [] })
    stem = stem_of(sequence, hints.pass_words)
    group.members.push(Member { sequence, stem, roles, episodes, is_shot })
  }

  var all = by_outline.values()
  if not hints.pass_words.is_empty() { all = join_passes(all, hints.pass_words) }

  var groups = List<Group>()
  for group in take all {
    if group.members.any(member => names.is_picture(member.sequence.after)) {
      groups.push(group)
    } else {
      other_file_count += group.members.sum(member => member.sequence.file_count())
    }
  }

  // Whole groups are joined, and only now, so that names can't split what numbers put together.
  if hints.pass_words.is_empty() and hints.exposure != 0 { groups = join_passes(groups, []) }

  var takes = List<Take>()
  for group in take groups {
    if group.members.any(member => not member.is_shot and names.is_picture(member.sequence.after)) {
      takes.push(group.into_take(hints.pass_words))
    } else {
      other_file_count += group.members.sum(member => member.sequence.file_count())
    }
  }

  Takes { takes, other_file_count }
}

fn Group.has_one_pose(self) -> Bool {
  pose = @members[0].sequence.runs[0].first
  @members.all(member => member.sequence.runs.all(run => run.first == pose and run.last == pose))
}

// Returns a name's numbers, with none for those that have one of the `skipped` roles.
fn Member.values_without(self, skipped: [Role]) -> List<Int?> {
  numbers = names.parts_of(@stem).numbers
  List.filled_by(numbers.size, at => {
    if skipped.has(@roles[at]) { none } else { Int(value_of(numbers[at])) }
  })
}

// Returns the texts between a name's numbers, with a * for each --pass.
fn Member.texts_without(self, pass_words: [Text]) -> List<List<u8>> {
  names.parts_of(@stem).texts.map(text => {
    var rest = List<u8>()
    write_without_passes(edit rest, text, pass_words)
    rest
  })
}

// The same with a * for the pass's name, or none if the rule for such names doesn't apply.
fn Member.texts_without_name(self) -> List<List<u8>>? {
  var texts = List<List<u8>>(), is_open = false
  for at, text in names.parts_of(@stem).texts {
    (rest, word) = names.cut_last_word(text)
    mark = mark_of(text, @episodes.has(at))
    if not is_open {
      texts.push(text)
      is_marked = mark is :exposure
        or "sh shot t tk take".words().any(known => word.equals_no_case_ascii(known))
      follows_digit = rest.last().map(byte => byte.is_digit()) else (at > 0)
      is_open = is_marked and not follows_digit and @roles.get(at) is some(:exposure | :other)
      continue
    }

    words = text.split_where(byte => not names.is_word_byte(byte))
    start = if @roles[at - 1] is :other { words.first() else [] } else { [] }
    var end = if @roles.get(at) is some(:other) { words.last() else [] } else { [] }
    is_whole = not rest.last_items(1).any(names.is_word_byte)
    if at < @roles.size and mark is :shot_or_take and is_whole { end = word }
    texts.push(concat([start, "*", end]))
  }

  if is_open { texts } else { none }
}

// Returns a name as it's read if only the exposures that `other` has too count.
fn Member.beside(self, other: Member) -> Member {
  roles = List.filled_by(@roles.size, at => {
    if other.roles[at] is :other { Role.other } else { @roles[at] }
  })

  Member { ..self, roles, episodes: @episodes.union(other.episodes) }
}

fn have_same_texts(a: Member, b: Member) -> Bool {
  a.texts_without_name() is some(texts) and b.texts_without_name() == texts
}

// Whether two names that have the same numbers differ only in their pass.
fn differ_in_pass(a: Member, b: Member, pass_words: [Text]) -> Bool {
  if not pass_words.is_empty() {
    return a.texts_without(pass_words) == b.texts_without(pass_words)
  }

  have_same_texts(a, b) or have_same_texts(a.beside(b), b.beside(a))
}

// Returns the a.raw that a name begins with, if raw is a --pass and could be its extension.
fn Member.namesake(self, pass_words: [Text]) -> List<u8>? {
  (stem, extension) = names.cut_extension(@sequence.after)
  word = try extension.split('.').get(1)
  if not pass_words.any(known => word.equals_no_case_ascii(known)) { return none }
  concat([@sequence.before, "\n", stem, ".", word])
}

// Whether a file such as a.raw.xmp ties this group to the other.
fn Group.follows(self, other: Group, pass_words: [Text]) -> Bool {
  namesakes = @members.filter_map(member => member.namesake(pass_words))
  if namesakes.is_empty() { return false }
  if other.members
      .filter_map(member => member.namesake(pass_words))
      .any(one => namesakes.has(one)) {
    return true
  }

  if @members.any(member => names.is_picture(member.sequence.after)) { return false }
  without_padding(concat([@before, "\n", @after, ".*"]))
      == without_padding(concat([other.before, "\n", other.after]))
    or @members.any(a => other.members.any(b => {
      a.values_without([:frame]) == b.values_without([:frame])
        and differ_in_pass(Member { ..a, stem: a.stem + ".*" }, b, pass_words)
    }))
}

// Joins the groups that differ only in their passes, by the rule for names if there are no words.
fn join_passes(take groups: List<Group>, pass_words: [Text]) -> List<Group> {
  var sets = UnionFind.new(), members = List<(Size, Member)>()
  for index, group in groups {
    if pass_words.is_empty() and group.has_one_pose() { continue }
    for member in group.members { members.push((index, member)) }
  }

  for _, same_numbers in members.group_by(one => one.1.values_without([:frame])) {
    for at, (first, a) in same_numbers {
      for (second, b) in same_numbers[..at] {
        if differ_in_pass(a, b, pass_words) { _ = sets.union(first, second) }
      }
    }
  }

  for first, group in groups {
    for second, other in groups {
      if group.follows(other, pass_words) { _ = sets.union(first, second) }
    }
  }

  // Passes with names may also differ in their exposures.
  var first_like = Map<(List<List<u8>>, List<Role>, List<Int?>), Size>()
  for (index, member) in members {
    if pass_words.is_empty() and member.texts_without_name() is some(texts) {
      key = (texts, member.roles, member.values_without([:frame, :exposure]))
      _ = sets.union(index, first_like.get_or_insert(key, index))
    }
  }

  // The root of a set is its first group, which takes the members of the others.
  roots = sets.labels(groups.size)
  var grown = Set<Size>()
  for index, root in roots {
    if root == index { continue }
    moved = groups[index].members.take()
    groups[root].members.append(moved)
    grown.add(root)
  }

  for root in grown { groups[root].outline_again(pass_words) }
  groups.retain(group => not group.members.is_empty())
  groups
}

// Puts the members back in the inventory's order, and a * in place of the words that differ.
fn Group.outline_again(edit self, pass_words: [Text]) {
  @members.sort_by(member => (member.sequence.before[..], member.sequence.after[..]))
  all = @members.map(member => {
    headings.Name { parts: names.parts_of(member.stem), roles: member.roles }
  })

  (texts, roles) = headings.in_common(all)
  parts = Parts { texts: texts.map(text => text[..]), numbers: all[0].parts.numbers }
  (before, after) =
    outline(if pass_words.is_empty() { parts } else { all[0].parts }, roles, pass_words)
  @before = before
  @after = after
}

fn Group.into_take(take self, pass_words: [Text]) -> Take {
  var sequences = List<Sequence>()
  for member in take @members { sequences.push(take member.sequence) }
  Take { before: take @before, after: @after + shared_extension(sequences, pass_words), sequences }
}

fn shared_extension(sequences: [Sequence], pass_words: [Text]) -> List<u8> {
  extensions = Set.of(sequences.map(one => cut_extension(one.after, pass_words).1))
  if extensions.keys() is [only] { only } else { copy ".*".bytes }
}
