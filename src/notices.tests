import ./helpers { parse_items, washer }

// A notice that replaces OLD with a part that's named after it.
fn notice(id: Str, models: List<Text> = [], serials: List<Text> = [], issued: Str = "") -> Notice {
  Notice {
    id,
    replaced: "OLD",
    replacements: [Item { number: id }],
    models,
    serials: serials.map(range => SerialRange.parse(range) else panic("range")),
    issued: time.Date.parse(issued),
  }
}

test "a notice fits only if both its models and its serials do" {
  expect notice("A").fits(washer())
  expect notice("A", ["W2", "W1"], ["1..9", "100..199"]).fits(washer())
  expect not notice("A", ["W10"], ["100..199"]).fits(washer())
  expect not notice("A", ["W1"], ["151.."]).fits(washer())
}

test "a notice for another machine is neither followed nor in conflict" {
  other = notice("B", ["W2"], issued: "2030-01-01")
  expect choose([other], washer()) == :none_fits
  expect choose([other, notice("A")], washer()) == :follow(notice("A"), [])
}

test "the more specific notice wins, even over a newer one" {
  general = notice("A", issued: "2026-01-01")
  for_model = notice("B", ["W1"], issued: "2020-01-01")
  for_both = notice("C", ["W1"], ["100.."])
  expect choose([general, for_model], washer()) == :follow(for_model, [general])
  expect choose([for_both, for_model], washer()) == :follow(for_both, [for_model])
}

test "of two notices that are equally specific, the newer wins" {
  older = notice("A", ["W1"], issued: "2020-12-31")
  newer = notice("B", serials: ["100.."], issued: "2021-01-01")
  expect choose(each([older, newer], [newer, older]), washer()) == :follow(newer, [older])
}

test "the same date or a missing one leaves a conflict" {
  a = notice("A", issued: "2020-01-01")
  b = notice("B", issued: each("2020-01-01", ""))
  expect choose([a, b], washer()) == :conflict([a, b])
}

test "notices agree if they give the same parts in the same quantities" {
  (x, y) = (Item { number: "X" }, Item { number: "Y" })
  a = Notice { ..notice("A"), replacements: [x, y] }
  b = Notice { ..notice("B"), replacements: [y, x] }
  c = Notice { ..notice("C"), replacements: [x, Item { ..y, quantity: 2 }] }
  expect choose([a, b], washer()) == :follow(a, [])
  expect choose([a, c], washer()) == :conflict([a, c])
}

// The ways to limit a notice, each with its place in README.md's ranking. 0 doesn't fit the washer.
table Scope      | models: Str | serials: Str   | place: Int {
  everyone       | ""          | ""             | 1
  model          | "W2 W1"     | ""             | 2
  serial         | ""          | "..9 150.."    | 2
  both           | "W1"        | "..150"        | 3
  another_model  | "W10"       | "100..199"     | 0
  another_serial | "W1"        | "..149 C150.." | 0
}

// As text, these dates sort from the oldest to the newest.
table Issued | date: Str {
  undated    | ""
  december   | "2020-12-31"
  january    | "2021-01-01"
  far_off    | "9999-01-01"
}

table Change | written: Str | meaning: Int {
  one        | "X"          | 1
  two        | "X:2"        | 2
  pair       | "X Y"        | 3
  same_pair  | "Y X"        | 3
}

data Draft { scope: Scope, issued: Issued, change: Change }
type Drafts = List<Draft> where it.size <= 6

fn Draft.as_notice(self) -> Notice {
  (models, serials) = (@scope.models.words(), @scope.serials.words())
  Notice {
    ..notice("N", models.map(word => "{word}"), serials.map(word => "{word}"), @issued.date),
    replacements: parse_items(@change.written),
  }
}

test "the ruling is what striking out the less specific and then the older gives" (drafts: Drafts) {
  ruling = choose(drafts.map(draft => draft.as_notice()), washer())
  fitting = drafts.filter(draft => draft.scope.place > 0)
  best = fitting.map(draft => draft.scope.place).max() else {
    expect ruling == :none_fits
    return
  }

  var left = fitting.filter(draft => draft.scope.place == best)
  newest = left.map(draft => draft.issued.date).max()
  left.retain(draft => draft.issued == :undated or draft.issued.date == newest)

  others = fitting.filter(draft => draft.change.meaning != left[0].change.meaning)
  if left.any(draft => others.has(draft)) {
    expect ruling == :conflict(left.map(draft => draft.as_notice()))
  } else {
    expect ruling == :follow(left[0].as_notice(), others.map(draft => draft.as_notice()))
  }
}
