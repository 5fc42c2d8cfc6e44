// Splits the input into lines. Whatever another program may show as a line end is one here too, or
// else a comment would hide the bookings that follow it.

spec fn is_line_end(bytes: [u8]) -> Bool {
  bytes == "\n"
    or bytes == "\r"
    or bytes == "\r\n"
    or bytes == "\u{b}"
    or bytes == "\u{c}"
    or bytes == "\u{1c}"
    or bytes == "\u{1d}"
    or bytes == "\u{1e}"
    or bytes == "\u{85}"
    or bytes == "\u{2028}"
    or bytes == "\u{2029}"
}

spec fn has_no_line_end(line: [u8]) -> Bool {
  every from in 0..line.size {
    every to in from..=line.size { not is_line_end(line[from..to]) }
  }
}

// Whether `text` is these lines with a line end between each two, and nothing else.
spec fn is_made_of(text: [u8], lines: [[u8]]) -> Bool {
  decreases lines.size

  last = lines.last() else return false
  if lines.size == 1 { return text == last }
  start = text.size - last.size
  start >= 0 and text[start..] == last and any end in 0..start {
    is_line_end(text[end..start]) and is_made_of(text[..end], lines[..lines.size - 1])
  }
}

// Returns the lines without their ends. The last is empty if the input ends with a line end.
pub fn split(input: [u8]) -> List<[u8]> {
  claim is_made_of(input, result)
  claim every line in result { has_no_line_end(line) }

  var lines = List<[u8]>(), start = 0, at = 0
  while at < input.size {
    // Wherever the current line ends, the lines account for all the input up to there.
    invariant every end in start..=input.size {
      is_made_of(input[..end], lines + [input[start..end]])
    }

    // The finished lines hold no line end,
    invariant every line in lines { has_no_line_end(line) }

    // and none begins in the current one.
    invariant every from in start..at { line_end_size(input[from..]) == 0 }

    size = line_end_size(input[at..])
    if size == 0 {
      at += 1
    } else {
      lines.push(input[start..at])
      at += size
      start = at
    }
  }

  lines.push(input[start..])
  lines
}

// Returns 0 if `rest` doesn't begin with a line end.
fn line_end_size(rest: [u8]) -> Size {
  claim result <= rest.size
  claim if result > 0 { is_line_end(rest[..result]) }
  claim every size in result + 1..=rest.size { not is_line_end(rest[..size]) }

  match rest {
    ['\r', '\n', ..] | [0xc2, 0x85, ..] => 2
    ['\n'..='\r' | 0x1c..=0x1e, ..] => 1
    [0xe2, 0x80, 0xa8 | 0xa9, ..] => 3
    else => 0
  }
}
