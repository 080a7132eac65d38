// The syntax that the name list and the ownership list have in common.

// A path, or the name of a team or a feature. Each resource keeps a copy of all three, so without a
// limit, memory could grow with the square of the input.
pub const max_label_bytes = 1024
pub type Label = Text where it.size <= max_label_bytes

// A mistake in a list. Lines are counted from 1, and a mistake of the whole list has no line.
pub data BadList { line: Int?, message: Text }

pub fn BadList.describe(self) -> Text {
  if @line is some(number) { "line {number}: {@message}" } else { @message }
}

// Calls `handle` with the number and the words of each line that isn't blank or a comment.
pub fn each_line<E>(text: Str, handle: fn(Int, [Str]) fails E) {
  for index, line in text.lines() {
    number = index + 1

    // The words end up in reports, where they mustn't be able to steer a terminal. Comments are
    // checked too, since another kind of line break would hide the lines that follow one.
    if not is_printable(line) {
      fail BadList { line: number, message: "there's a control character" }
    }

    words = line.words().list()
    if words.is_empty() or words[0].starts_with("#") { continue }
    handle(number, words)
  }
}

fn is_printable(line: Str) -> Bool {
  for character in line.chars {
    if character != '\t' and character.is_unsafe_to_print() { return false }
  }

  true
}

fn numbered_words(text: Str) -> Text {
  var seen = ""
  each_line(text, (number, words) => seen.add("{number}:{words.join("+")} "))
  seen
}

expect numbered_words("# note\r\n\r\n a\tb \r\nc #d") == "3:a+b 4:c+#d "
expect numbered_words("a\nb\u{1b}[2J") fails BadList { line: 2, .. }

test "a control character or another kind of line break is refused anywhere in a line" {
  code = each(each(0..=0xa0), 0x2028, 0x2029)
  character = Char.of(u32(code)) else panic("these are all characters")
  if character == '\n' { return }

  (start, end) = each("|a b", "a|a b", "a | b", "a b| ", "| ", "|# a", "# a|b").cut('|')
  text = "first\n{start}{character}{end else ""}\nlast"
  if code is 9 | 0x20..=0x7e | 0xa0 {
    expect numbered_words(text).ends_with("3:last ")
  } else {
    expect numbered_words(text) fails BadList { line: 2, .. }
  }
}
