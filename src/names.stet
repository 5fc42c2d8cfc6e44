// How a grade's or a scenario's name is printed, so that it can't hide or reorder any figure.
import printf { replace_control_chars }

const left_to_right_mark = "\u{200e}"

// Every name in the report goes through here, since a control character could hide what follows it.
pub fn printed_name(name: Str) -> Text { replace_control_chars(name) }

// A display turns a row around if it begins with right-to-left text, and turns around the numbers
// that follow such text. The first mark prevents the one, and the second the other.
pub fn name_cell(name: Str) -> Text {
  printed = printed_name(name)
  if not printed.chars.any(char => is_right_to_left(char)) { return printed }
  "{left_to_right_mark}{printed}{left_to_right_mark}"
}

// The direction classes R and AL in Unicode 17.0, which the `unicode` module doesn't have. They
// include the unassigned code points in the blocks that are kept for right-to-left scripts.
fn is_right_to_left(char: Char) -> Bool {
  Int(char) is 0x0590 | 0x05be | 0x05c0 | 0x05c3 | 0x05c6 | 0x05c8..=0x05ff | 0x0608 | 0x060b
    | 0x060d | 0x061b..=0x064a | 0x066d..=0x066f | 0x0671..=0x06d5 | 0x06e5..=0x06e6
    | 0x06ee..=0x06ef | 0x06fa..=0x0710 | 0x0712..=0x072f | 0x074b..=0x07a5 | 0x07b1..=0x07ea
    | 0x07f4..=0x07f5 | 0x07fa..=0x07fc | 0x07fe..=0x0815 | 0x081a | 0x0824 | 0x0828
    | 0x082e..=0x0858 | 0x085c..=0x088f | 0x0892..=0x0896 | 0x08a0..=0x08c9 | 0x200f | 0xfb1d
    | 0xfb1f..=0xfb28 | 0xfb2a..=0xfbc2 | 0xfbd3..=0xfd3d | 0xfd50..=0xfd8f | 0xfd92..=0xfdc7
    | 0xfdf0..=0xfdfc | 0xfe70..=0xfefe | 0x10800..=0x1091e | 0x10920..=0x10a00 | 0x10a04
    | 0x10a07..=0x10a0b | 0x10a10..=0x10a37 | 0x10a3b..=0x10a3e | 0x10a40..=0x10ae4
    | 0x10ae7..=0x10b38 | 0x10b40..=0x10d23 | 0x10d28..=0x10d2f | 0x10d3a..=0x10d3f
    | 0x10d4a..=0x10d68 | 0x10d6f..=0x10e5f | 0x10e7f..=0x10eaa | 0x10ead..=0x10ecf
    | 0x10ed9..=0x10ef9 | 0x10f00..=0x10f45 | 0x10f51..=0x10f81 | 0x10f86..=0x10fff
    | 0x1e800..=0x1e8cf | 0x1e8d7..=0x1e943 | 0x1e94b..=0x1eeef | 0x1eef2..=0x1efff
}

expect name_cell("a\u{5d0}b") == "\u{200e}a\u{5d0}b\u{200e}"
expect name_cell("a\u{200f}\u{61c}") == "a\u{fffd}\u{fffd}"

// Arabic digits and Hebrew vowel points have no strong direction.
expect name_cell("\u{663}\u{5b8}") == "\u{663}\u{5b8}"

// Garay and Sidetic are newer than the Unicode of the Python that test/names.py may run with.
expect is_right_to_left(each('\u{10d4a}', '\u{10d70}', '\u{10940}'))
expect not is_right_to_left(each('\u{10d40}', '\u{10d69}', '\u{378}'))
