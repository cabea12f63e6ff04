// Spreads loops over the cores, unless they're too short to be worth starting a thread.
import parallel

const min_part_size = 128
const max_parts = 16

// Returns how many parts to divide this many small items into.
pub fn part_count(items: Size) -> Size { (items / min_part_size).clamp(1, max_parts) }

// Returns where one of those parts begins. The part after the last begins at the end.
pub fn part_start(items: Size, part: Size) -> Size { items * part / part_count(items) }

pub inline fn map<T: Any, U>(items: [T], f: pure fn(T) -> U) -> List<U> {
  if items.size < min_part_size { items.map(f) } else { parallel.map(items, f) }
}

// Passes `add` what `write` writes for each item, in order.
pub inline fn write_each<T, E>(
  items: [T],
  write: pure fn(T, edit List<u8>),
  add: fn([u8]) fails E,
) {
  var texts = List<List<u8>>()
  for batch in items.chunks(2 * max_parts * min_part_size) {
    texts.grow_to(part_count(batch.size), [])
    texts.truncate(part_count(batch.size))
    texts.parallel_each((part, edit text) => {
      // Editing the lists where they are would have the cores fight over their sizes.
      var own = text.take()
      own.clear()
      for item in batch[part_start(batch.size, part)..part_start(batch.size, part + 1)] {
        write(item, edit own)
      }

      text = own
    })

    for text in texts { add(text) }
  }
}

// Groups the numbers below `count` by the key that's written for each, and leaves out those whose
// key is empty. The groups are in the order of their first numbers.
pub inline fn grouped(count: Size, write_key: pure fn(Size, edit List<u8>)) -> List<List<Size>> {
  shares = parallel.filled_by(part_count(count), part => {
    var groups = Map<List<u8>, List<Size>>(), key = List<u8>()
    for number in part_start(count, part)..part_start(count, part + 1) {
      key.clear()
      write_key(number, edit key)
      if not key.is_empty() { groups.get_or_insert(key[..], []).push(number) }
    }

    groups
  })

  var groups = List<List<Size>>()
  for (_, numbers) in take merged(shares).into_list() { groups.push(numbers) }
  groups
}

// Joins the lists that have the same key, in order.
pub fn merged<T: Owned>(take shares: List<Map<List<u8>, List<T>>>) -> Map<List<u8>, List<T>> {
  var all = Map<List<u8>, List<T>>()
  all.reserve(shares.sum(share => share.size))
  for share in take shares {
    for (key, items) in take share.into_list() {
      if edit all.get(key) is some(earlier) {
        earlier.append(items)
      } else {
        _ = all.put(key, items)
      }
    }
  }

  all
}

test "groups keep their order across parts" {
  count = each(0, 5, 1000)
  groups = grouped(count, (number, edit key) => {
    if number % 4 > 0 { key.push(u8(number % 4)) }
  })

  numbers = List.filled_by(count, number => Size(number)).filter(number => number % 4 > 0)
  expect groups == numbers.group_by(number => number % 4).values()
}

test "what's written keeps its order across parts and batches" {
  items = List.filled_by(each(0, 5, 5000), number => u8(number % 251))
  var out = List<u8>()
  write_each(items, (item, edit text) => text.push(item), text => out.extend(text))
  expect out == items
}
