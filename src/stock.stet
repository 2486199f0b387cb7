// Reads the file of what's on the shelf. README.md has the layout.
import ./items { Count, Number }
import ./records { Mistake }

pub type Stock = Map<Number, Count>

pub fn parse(text: Str) -> Stock {
  var counts: Stock = Map()
  records.for_each(text, (line, written) => {
    (number, count) = items.parse_counted(written) else fail Mistake {
      line,
      message: "expected NUMBER or NUMBER:QUANTITY, but found \"{written.trim()}\"",
    }

    counts[number] = count.checked_add(counts.get(number) else 0)
      else fail Mistake { line, message: "the quantity of {number} is too large to count" }
  })

  counts
}
