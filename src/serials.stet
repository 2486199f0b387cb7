// Serial numbers, which may mix letters and digits, and ranges of them.

pub type Serial {
  pub readonly text: Text,
  pub readonly split: Reading,   // A dash between two digits ends a number.
  pub readonly joined: Reading,  // All dashes are ignored.
}

pub data Reading {
  // An A for each letter, a 9 for each number and a dash between two numbers, so CT41-7 has the
  // form AA9-9. Serials can only be compared if their forms are the same.
  form: Text,
  // Each run of letters or digits, without leading zeros. Its length comes first, so that numbers
  // of any size are in order of their values.
  rank: List<(Int, Text)>,
}

pub fn Serial.parse(written: Str) -> Serial? {
  text = written.trim().upper_ascii()
  plain = text.replace("-", "")
  if plain.is_empty() or not plain.bytes.all(c => c.is_letter() or c.is_digit()) { return none }

  var kept = List<u8>()
  for at, c in text.bytes {
    if c != '-' or is_between_digits(text, at) { kept.push(c) }
  }

  Serial { text, split: Reading.of(kept), joined: Reading.of(plain) }
}

fn is_between_digits(text: Str, at: Int) -> Bool {
  text.get(at - 1)?.is_digit() == true and text.get(at + 1)?.is_digit() == true
}

fn Reading.of(text: [u8]) -> Reading {
  var form = "", rank = List<(Int, Text)>()
  for run in text.chunks_by(c => (c.is_digit(), c.is_letter())) {
    if run[0] == '-' {
      form.add("-")
      continue
    }

    form.add(if run[0].is_digit() { "9" } else { "A".repeat(run.size) })
    significant = run[run.skip(0, "0")..]
    rank.push((significant.size, significant.utf8_lossy()))
  }

  Reading { form, rank }
}

fn Reading.is_at_most(self, other: Reading) -> Bool { @form == other.form and @rank <= other.rank }

// A serial's dashes count only against a range whose `end` has one between two digits.
fn Serial.read_for(self, end: Serial) -> read Reading {
  from self

  if end.split.form.has('-') { @split } else { @joined }
}

// Both ends are included, and an end that's missing is open.
pub data SerialRange { first: Serial?, last: Serial? }

// Reads `100..199`, `100..` or `..199`. Returns none for a range that no serial could be in.
pub fn SerialRange.parse(text: Str) -> SerialRange? {
  (low, some(high)) = text.cut_text("..") else return none
  first: Serial? = if low.is_blank() { none } else { try Serial.parse(low) }
  last: Serial? = if high.is_blank() { none } else { try Serial.parse(high) }
  if first is none and last is none { return none }
  if first is some(a) and last is some(b) and not a.split.is_at_most(b.split) { return none }
  SerialRange { first, last }
}

spec fn is_in_order(a: Reading, b: Reading) -> Bool { a.form == b.form and a.rank <= b.rank }

pub fn SerialRange.has(self, serial: Serial) -> Bool {
  // A serial is in a range just if it has the form of each end, and isn't beyond either.
  claim result
    == ((if @first is some(low) { is_in_order(low.split, serial.read_for(low)) })
      and (if @last is some(high) { is_in_order(serial.read_for(high), high.split) }))

  if @first is some(first) and not first.split.is_at_most(serial.read_for(first)) { return false }
  if @last is some(last) and not serial.read_for(last).is_at_most(last.split) { return false }
  true
}

pub fn SerialRange.has_form_of(self, serial: Serial) -> Bool {
  (@first else @last) is some(end) and serial.read_for(end).form == end.split.form
}

pub fn SerialRange.text(self) -> Text { "{@first?.text else ""}..{@last?.text else ""}" }
