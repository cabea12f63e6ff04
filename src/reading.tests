import sim
import system { FakeDisk }
import ./samples { Burst, inventory_of, listing_of, names_of }
import ./inventory

with Fs, Disk, FileInfo, FileControl = FakeDisk.new()

type ChunkSize = Int where 1 <= it <= 300

fn read_in_chunks(text: [u8], chunk_size: Size) -> inventory.Inventory {
  Fs.files["listing"] = text
  plan = Plan { chunk_size, chunks_per_turn: 2, core_count: 3 }
  inventory.of(scan_file(io.open("listing"), text.size, none, plan), none)
}

test "cores that share a file find what one does" (bursts: List<Burst>, chunk_size: ChunkSize) {
  listed = names_of(bursts.first_items(6))
  simulate(only: [], () => {
    expect read_in_chunks(listing_of(listed), 20 + chunk_size) == inventory_of(listed)
  })
}

test "a line may end anywhere in a chunk, or long after it" {
  listed = [
    copy "a1".bytes,
    concat(["b".repeat(each(0, 1, 510, 511, 512, 2100)), "2"]),
    copy "a3".bytes,
  ]
  text = listing_of(listed)
  expect read_in_chunks(text[..text.size - each(0, 1)], each(1, 2, 3, 4, 5, 64, 700))
    == inventory_of(listed)
}

test "a file that has grown is read as it was, and one that has shrunk is refused" {
  Fs.files["listing"] = copy "a1\na2\n".bytes
  plan = Plan { chunk_size: 2, chunks_per_turn: 1, core_count: 2 }
  expect inventory.of(scan_file(io.open("listing"), 3, none, plan), none)
    == inventory_of([copy "a1".bytes])
  expect scan_file(io.open("listing"), 7, none, plan) fails io.Error { reason: :busy, .. }
}

test "a stream with no streaks is read on one core and scanned on another" {
  listed = List.filled_by(9000, at => "{at % 9}_{at * 7 % 1000}.jpg".into_bytes())
  Fs.files["listing"] = listing_of(listed)
  found = scan_stream(io.reader("listing"), none, piece_size: 100)
  expect inventory.of([found], none) == inventory_of(listed)
}
