// Splits the input into lines. Whatever another program may show as a line end is one here too, or
// else a comment would hide the bookings that follow it.

// Returns the lines without their ends. The last is empty if the input ends with a line end.
pub fn split(input: [u8]) -> List<[u8]> {
  var lines = List<[u8]>(), start = 0, at = 0
  while at < input.size {
    size = line_end_size(input[at..])
    if size == 0 {
      at += 1
    } else {
      lines.push(input[start..at])
      at += size
      start = at
    }
  }

  lines.push(input[start..])
  lines
}

// Returns 0 if `rest` doesn't begin with a line end.
fn line_end_size(rest: [u8]) -> Size {
  match rest {
    ['\r', '\n', ..] | [0xc2, 0x85, ..] => 2
    ['\n'..='\r' | 0x1c..=0x1e, ..] => 1
    [0xe2, 0x80, 0xa8 | 0xa9, ..] => 3
    else => 0
  }
}
