// Decides which line of a shot list counts for each take.
import unicode
import ./names
import ./shot_list { Frames, Line }
import ./spread
import ./takes { Take }

// What a take's line asks of it.
pub data Wanted { frames: read Frames, absent_passes: List<[u8]> }

// A take, which is listed if something is wanted of it.
pub data Fit { one: read Take, wanted: Wanted? = none }

// There's a fit for each take, in order. `unfit` is the lines that fit no take.
pub data Fitting { fits: List<Fit>, unfit: List<read Line> }

type Texts = Set<List<u8>>

// The names and passes to look for. A path is looked up in them, so the time that it takes doesn't
// grow with the list.
type Finder { texts: Texts, sizes: List<Size> }
  claim @sizes.is_sorted() and every text in @texts { @sizes.has(text.size) }

fn Finder.new(lines: [Line]) -> Finder {
  var texts: Texts = Set()
  for line in lines {
    texts.add(line.name)
    texts.extend(line.passes)
  }

  var sizes = List<Size>()
  for text in texts { sizes.push_unique(text.size) }
  Finder { texts, sizes: sizes.sorted() }
}

// An accent counts as part of its letter.
fn is_letter_or_digit(char: Char) -> Bool {
  unicode.is_letter(char)
    or unicode.category(char) is :decimal_number | :nonspacing_mark | :spacing_mark
}

// Says which of a path's bytes belong to a letter or a digit. One that isn't UTF-8 is most likely a
// letter of Latin-1.
fn word_bytes(path: [u8]) -> List<Bool> {
  var marks = path.map(byte => names.is_word_byte(byte) or byte.is_digit())
  if path.is_ascii() { return marks }
  for at in 0..path.size {
    if path.decode_char(at) is some((char, size)) and not is_letter_or_digit(char) {
      marks[at..at + size].fill(false)
    }
  }

  marks
}

// Whether the text is in the path at `start`, with no letter or digit touching it.
spec fn stands_at(text: [u8], path: [u8], is_word: [Bool], start: Int) -> Bool {
  end = start + text.size
  0 <= start
    and end <= path.size
    and path[start..end] == text
    and is_word.get(start - 1) != true
    and is_word.get(end) != true
}

// Adds the texts that the path has.
fn Finder.search(self, path: [u8], is_word: [Bool], edit found: Texts) {
  require is_word.size == path.size
  claim every text: List<u8> {
    found.has(text)
      == ((old found).has(text)
        or (@texts.has(text)
          and any start in 0..path.size { stands_at(text, path, is_word, start) }))
  }

  for start in 0..path.size {
    invariant every text: List<u8> {
      found.has(text)
        == ((old found).has(text)
          or (@texts.has(text)
            and any earlier in 0..start { stands_at(text, path, is_word, earlier) }))
    }

    if start > 0 and is_word[start - 1] { continue }
    spec so_far = found
    for at, size in @sizes {
      invariant every text: List<u8> {
        found.has(text)
          == (so_far.has(text)
            or (@texts.has(text)
              and @sizes[..at].has(text.size)
              and stands_at(text, path, is_word, start)))
      }

      end = start + size
      if end > path.size { break }
      if end < path.size and is_word[end] { continue }
      if @texts.has(path[start..end]) { found.add(path[start..end]) }
    }
  }
}

// Returns the names and passes that a take has.
fn Finder.texts_of(self, one: Take) -> Texts {
  var found: Texts = Set()
  for sequence in one.sequences {
    if not names.is_picture(sequence.after) { continue }
    path = concat([sequence.before, "#", sequence.after])
    @search(path, word_bytes(path), edit found)
  }

  found
}

pub fn of(all: [Take], lines: [Line]) -> Fitting {
  if lines.is_empty() {
    return Fitting { fits: all.map(one => Fit { one }), unfit: [] }
  }

  finder = Finder.new(lines)
  had = spread.map(all, one => finder.texts_of(one))
  var in_any_take: Texts = Set(), in_longer_take: Texts = Set()
  for index, one in all {
    in_any_take.add_all(had[index])
    if not one.has_one_pose() { in_longer_take.add_all(had[index]) }
  }

  // Lines with one name fit the same takes, so only the last of them can count.
  var last_line = Map<[u8], Size>()
  for index, line in lines { last_line[line.name] = index }

  var fits = List<Fit>(), unfit = List<read Line>()
  for index, one in all {
    is_short = one.has_one_pose()
    fitting = had[index].filter_map(text => {
      if is_short and in_longer_take.has(text) { none } else { last_line.get(text) }
    })

    wanted = fitting.max().map(last => wanted_by(lines[last], had[index]))
    fits.push(Fit { one, wanted })
  }

  for line in lines {
    if not in_any_take.has(line.name) { unfit.push(line) }
  }

  Fitting { fits, unfit }
}

fn wanted_by(line: Line, had: Texts) -> Wanted {
  from line

  absent_passes = line.passes.map(pass => pass[..]).filter(pass => not had.has(pass))
  Wanted { frames: line.frames, absent_passes }
}
