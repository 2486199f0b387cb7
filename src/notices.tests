import ./helpers { washer }

// A notice that replaces OLD with a part that's named after it.
fn notice(id: Str, models: List<Text> = [], serials: List<Text> = [], issued: Str = "") -> Notice {
  Notice {
    id,
    replaced: "OLD",
    replacements: [Item { number: id }],
    models,
    serials: serials.map(range => SerialRange.parse(range) else panic("range")),
    issued: time.Date.parse(issued),
  }
}

test "a notice fits only if both its models and its serials do" {
  expect notice("A").fits(washer())
  expect notice("A", ["W2", "W1"], ["1..9", "100..199"]).fits(washer())
  expect not notice("A", ["W10"], ["100..199"]).fits(washer())
  expect not notice("A", ["W1"], ["151.."]).fits(washer())
}

test "a notice for another machine is neither followed nor in conflict" {
  other = notice("B", ["W2"], issued: "2030-01-01")
  expect choose([other], washer()) == :none_fits
  expect choose([other, notice("A")], washer()) == :follow(notice("A"), [])
}

test "the more specific notice wins, even over a newer one" {
  general = notice("A", issued: "2026-01-01")
  for_model = notice("B", ["W1"], issued: "2020-01-01")
  for_both = notice("C", ["W1"], ["100.."])
  expect choose([general, for_model], washer()) == :follow(for_model, [general])
  expect choose([for_both, for_model], washer()) == :follow(for_both, [for_model])
}

test "of two that are equally specific, the newer wins" {
  older = notice("A", ["W1"], issued: "2020-12-31")
  newer = notice("B", serials: ["100.."], issued: "2021-01-01")
  expect choose(each([older, newer], [newer, older]), washer()) == :follow(newer, [older])
}

test "the same date or a missing one leaves a conflict" {
  a = notice("A", issued: "2020-01-01")
  b = notice("B", issued: each("2020-01-01", ""))
  expect choose([a, b], washer()) == :conflict([a, b])
}

test "notices agree if they give the same parts in the same quantities" {
  (x, y) = (Item { number: "X" }, Item { number: "Y" })
  a = Notice { ..notice("A"), replacements: [x, y] }
  b = Notice { ..notice("B"), replacements: [y, x] }
  c = Notice { ..notice("C"), replacements: [x, Item { ..y, quantity: 2 }] }
  expect choose([a, b], washer()) == :follow(a, [])
  expect choose([a, c], washer()) == :conflict([a, c])
}
