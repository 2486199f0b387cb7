// Serial numbers, which may mix letters and digits, and ranges of them.

pub type Serial {
  pub readonly text: Text,
  // An A for each letter and a 9 for each run of digits, so CT4100 has the form AA9. Serials can
  // only be compared if their forms are the same.
  pub readonly form: Text,
  // Each run of letters or digits, without leading zeros. Its length comes first, so that numbers
  // of any size are in order of their values.
  pub readonly rank: List<(Int, Text)>,
}

pub fn Serial.parse(written: Str) -> Serial? {
  text = written.trim().upper_ascii()
  plain = text.replace("-", "")
  if plain.is_empty() or not plain.bytes.all(c => c.is_letter() or c.is_digit()) { return none }

  var form = "", rank = List<(Int, Text)>()
  for run in plain.bytes.chunks_by(c => c.is_digit()) {
    form.add(if run[0].is_digit() { "9" } else { "A".repeat(run.size) })
    significant = run[run.skip(0, "0")..]
    rank.push((significant.size, significant.utf8_lossy()))
  }

  Serial { text, form, rank }
}

fn Serial.is_at_most(self, other: Serial) -> Bool { @form == other.form and @rank <= other.rank }

// Both ends are included, and an end that's missing is open.
pub data SerialRange { first: Serial?, last: Serial? }

// Reads `100..199`, `100..` or `..199`. Returns none for a range that no serial could be in.
pub fn SerialRange.parse(text: Str) -> SerialRange? {
  (low, some(high)) = text.cut_text("..") else return none
  first: Serial? = if low.is_blank() { none } else { try Serial.parse(low) }
  last: Serial? = if high.is_blank() { none } else { try Serial.parse(high) }
  if first is none and last is none { return none }
  if first is some(a) and last is some(b) and not a.is_at_most(b) { return none }
  SerialRange { first, last }
}

pub fn SerialRange.has(self, serial: Serial) -> Bool {
  // A serial is in a range just if it has the form of each end, and isn't beyond either.
  claim result
    == ((if @first is some(low) { low.form == serial.form and low.rank <= serial.rank })
      and (if @last is some(high) { high.form == serial.form and serial.rank <= high.rank }))

  if @first is some(first) and not first.is_at_most(serial) { return false }
  if @last is some(last) and not serial.is_at_most(last) { return false }
  true
}

pub fn SerialRange.has_form_of(self, serial: Serial) -> Bool {
  (@first else @last)?.form == serial.form
}

pub fn SerialRange.text(self) -> Text { "{@first?.text else ""}..{@last?.text else ""}" }
