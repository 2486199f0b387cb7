// Runs the examples in README.md, on the sample files.
import server/scenarios { run_command }
import ../main { printed, with_catalog }

const readme: [u8] = embed "../../README.md"
const sample_catalog: [u8] = embed "../../sample.catalog"
const sample_stock: [u8] = embed "../../sample.stock"

test "each example in README.md prints what's shown" with scenarios {
  text = readme.utf8_lossy().replace("\\\n", "")
  examples = text.split_text("    $ tmp/main ").list()[1..]
  expect examples.size == 2

  lines = examples[each(0..2)].lines()
  end = lines[1..].find_where(line => not (line.is_empty() or line.starts_with("    ")))
    else panic("some text follows each example")
  shown = lines[1..end].map(line => line.trim_prefix("    ")).join("\n")
  with_catalog("", () => {
    scenarios.write_file("sample.catalog", sample_catalog)
    scenarios.write_file("sample.stock", sample_stock)
    expect run_command(lines[0]) == printed(if shown.starts_with("Order") { 0 } else { 1 }, shown)
  })
}
