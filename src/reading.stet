// Reads a listing into tallies. The cores share a large file, and each has a tally of its own.
import cores
import io
import ./inference { Position }
import ./listing { Scanner, margin }
import ./tally { Tally }

// A chunk is read at once, and is small enough to stay in the cache until it's scanned. A core
// takes several in a row, so that few folders are split between cores.
data Plan { chunk_size: Size where it > 0, chunks_per_turn: Size where it > 0, core_count: Size }

// More cores would only wait for memory, and in a shuffled listing each needs a whole tally.
const max_cores = 8
const min_bytes_per_core = 1 << 20
const turns_per_core = 16
const usual_chunk_size = 1 << 17

// The last line of a chunk usually ends within this many bytes after it.
const usual_overhang = 512

// Reads standard input if there's no path.
pub fn tallies_of(path: Path?, frame: Position?) -> List<Tally> {
  var input = io.reader_or_stdin(path)
  size = input.size() else 0
  if size >= min_bytes_per_core and input.position() == 0 and open_file(path) is some(file) {
    core_count = min(min(cores.count(), max_cores), size / min_bytes_per_core)
    chunks_per_turn = size.ceil_div(core_count * turns_per_core * usual_chunk_size)
    scan_file(file, size, frame, Plan { chunk_size: usual_chunk_size, chunks_per_turn, core_count })
  } else {
    [scan_stream(input, frame, piece_size: 1 << 19)]
  }
}

// One core keeps up with a pipe while the names come in streaks, since it scans as the writer fills
// the pipe again. Otherwise it takes two, with one reading pieces of `piece_size` for the other.
fn scan_stream(take input: io.Reader, frame: Position?, piece_size: Size) -> Tally {
  var scanner = Scanner.new(frame)
  while input.position() < 2 * piece_size or scanner.finds_streaks() {
    if input.fill(1) == 0 { return scanner.finish() }
    scanner.add(input.buffered())
    input.skip(input.buffered().size)
  }

  (finished, _) = cores.fold_stream(
    input,
    (edit rest) => next_piece(edit rest, piece_size),
    :in_order,
    scanner,
    (take piece) => piece,
    (edit scanning, take piece) => scanning.add(piece),
  )

  finished.finish()
}

fn next_piece(edit input: io.Reader, size: Size) -> List<u8>? {
  var piece = List<u8>()
  piece.reserve_exact(size)
  while piece.size < size and input.fill(1) > 0 {
    more = input.buffered().first_items(size - piece.size)
    piece.extend(more)
    input.skip(more.size)
  }

  if piece.is_empty() { none } else { piece }
}

fn open_file(path: Path?) -> io.File? {
  if path is some(named) { io.open(named) } else { io.open_stdin() }
}

// Hands out 0, 1, 2 and so on.
port Turns {
  next() -> Size
}

locked type TurnCounter { count: Size = 0 }

TurnCounter is Turns {
  fn next(edit self) -> Size {
    @count += 1
    @count - 1
  }
}

// Scans the first `size` bytes, even if the file has grown since.
fn scan_file(file: io.File, size: Size, frame: Position?, plan: Plan) -> List<Tally> {
  turn_size = plan.chunk_size * plan.chunks_per_turn
  with Turns = TurnCounter {} {
    cores.map(List.filled(plan.core_count, 0), _ => {
      var scanner = Scanner.new(frame), buffer = List<u8>()
      loop {
        turn_start = Turns.next() * turn_size
        if turn_start >= size { break }
        for start in turn_start..min(turn_start + turn_size, size) by plan.chunk_size {
          (from, to) =
            read_chunk(file, size, start, min(start + plan.chunk_size, size), edit buffer)
          scanner.add_lines(buffer[from - margin..to + margin])
        }
      }

      scanner.finish()
    })
  }
}

// Reads the lines that begin between the offsets `start` and `end`, and returns where they are in
// the buffer, which has a margin on each side of them.
fn read_chunk(
  file: io.File,
  size: Size,
  start: Size,
  end: Size,
  edit buffer: List<u8>,
) -> (Size, Size) {
  // The byte before the chunk says whether a line begins with it. Reading a little more than that
  // keeps the copy aligned.
  base = max(start - margin, 0)
  chunk_end = margin + end - base
  var overhang: Size = usual_overhang
  loop {
    count = min(end + overhang, size) - base
    stop = margin + count
    buffer.grow_to(stop + 1 + margin, 0)
    if file.read_at(base, edit buffer[margin..stop]) < count { fail file.error(:busy) }

    // The file's ends count as line breaks.
    buffer[margin - 1] = '\n'
    buffer[stop] = '\n'
    chunk_start = margin + start - base
    from = chunk_start + buffer[chunk_start - 1..chunk_end].find_or_end('\n')
    if from >= chunk_end { return (margin, margin) }

    to = chunk_end + buffer[chunk_end - 1..].find_or_end('\n')
    if to <= stop or base + count == size { return (from, to) }
    overhang *= 4
  }
}
