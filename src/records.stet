// What the catalog's file and the stock's have in common.

pub data Mistake { line: Int, message: Text }

pub fn decode(file: [u8]) -> Str {
  file.utf8() else {
    index = file.split('\n').list().find_where(line => line.utf8() is none)
      else panic("a line break is never inside a character")
    fail Mistake { line: index + 1, message: "this line isn't UTF-8" }
  }
}

// Passes on each line that isn't blank or a comment, with its number.
pub fn for_each(text: Str, handle: fn(Int, Str) fails Mistake) {
  for index, written in text.trim_prefix("\u{feff}").lines() {
    if not (written.is_blank() or written.trim().starts_with("#")) { handle(index + 1, written) }
  }
}
