// Replaces pieces of a file, and keeps the rest.

pub data Edit { start: Size, end: Size, bytes: List<u8> }

pub fn apply(file: [u8], list: [Edit]) -> List<u8> {
  require every at, each in list { end_before(list, at) <= each.start <= each.end <= file.size }

  // The result is the bytes before each edit, then the edit's, and then those after the last.
  claim result == edited(file, list, list.size) + file[end_before(list, list.size)..]

  var output = List<u8>()
  for at, each in list {
    output.extend(file[end_before(list, at)..each.start])
    output.extend(each.bytes)
  }

  output.extend(file[end_before(list, list.size)..])
  output
}

fn end_before(list: [Edit], at: Int) -> Size { list.get(at - 1)?.end else 0 }

// The file as far as the end of its first `count` edits.
spec fn edited(file: [u8], list: [Edit], count: Int) -> [u8] {
  last = list.get(count - 1) else return []
  kept_from = if list.get(count - 2) is some(earlier) { earlier.end } else { 0 }
  edited(file, list, count - 1) + (file.slice(kept_from, last.start) else []) + last.bytes
}
