// Words an order for the clerk.
import graph
import printf
import ./catalog { Catalog }
import ./items { Count, Number }
import ./ledger { Ledger }
import ./notices { Notice }
import ./order { Order }
import ./shortages { Shortage }

pub fn render(order: Order) -> Text {
  machine = order.routes.machine
  title = if order.is_complete() { "Order" } else { "INCOMPLETE order" }
  var lines: List<Text> = ["{title} for model {machine.model}, serial {machine.serial.text}"]
  lines += warnings(order)

  lines += section("To order", order.lines(), number => order_line(order, number))
  lines += section(
    "From the shelf",
    order.taken.keys().sorted(),
    number => shelf_line(order, number),
  )
  lines += section(
    "Included in those kits",
    order.included(),
    number => included_line(order, number),
  )
  lines += section(
    "Cannot be ordered",
    (order.unresolved() + order.shortages.keys()).sorted(),
    number => unresolved_line(order, number),
  )
  lines += section(
    "On the shelf, but not to be used",
    order.unusable(),
    number => block(order, number, order.shelf.count(number), []),
  )

  // Descriptions and the names of notices come from the catalog, and could hold escape codes.
  lines.map(line => printf.replace_control_chars(line.replace("\t", " ")) + "\n").join("")
}

fn section(title: Str, numbers: [Number], lines_for: fn(Number) -> List<Text>) -> List<Text> {
  if numbers.is_empty() { [] } else { ["", "{title}:"] + numbers.flat_map(lines_for) }
}

fn order_line(order: Order, number: Number) -> List<Text> {
  quantity = order.quantity(number)
  if quantity == order.shortfall(number) {
    return block(
      order,
      number,
      quantity,
      chain(order, order.ledger, number) + deductions(order, order.ledger, number),
    )
  }

  block(order, number, quantity, kept_for_extras(order, number) + less_stock(order, number))
}

// Other kits took over the chain that led to this one, but the job relies on its extras.
fn kept_for_extras(order: Order, kit: Number) -> List<Text> {
  quantity = i128(order.quantity(kit)) + i128(order.picks.count_taken(kit))
  reason = "the job needs {quantity} for the parts inside, which are listed below"
  chain(order, order.gross, kit) + [reason]
}

fn shelf_line(order: Order, stocked: Number) -> List<Text> {
  number = order.taken[stocked].counted_at
  is_led_to = order.ledger.get(number)?.from_shelf == order.picks.count_taken(number)
  var details = if is_led_to {
    chain(order, order.ledger, number)
  } else {
    kept_for_extras(order, number)
  }

  if number != stocked { details.push("used up in place of {number}") }
  block(order, stocked, order.taken[stocked].count, details)
}

fn included_line(order: Order, number: Number) -> List<Text> {
  entry = order.ledger[number]
  var details = chain(order, order.ledger, number) + ["comes in {kits_with(order, number)}"]

  // The kits fill the need, but the clerk should still hear of a fault in the notices.
  if entry.shortfall() == 0
      and order.routes.by_number[number] is :blocked(:loops(_) | :conflict(_)) {
    details += obstacle(order, number)
  }

  block(order, number, min(entry.need.quantity, entry.in_kits), details)
}

fn unresolved_line(order: Order, number: Number) -> List<Text> {
  steps = chain(order, order.ledger, number)
  if order.shortages.get(number) is some(shortage) {
    return block(order, number, shortage.missing(), steps + too_few(shortage))
  }

  details = steps + deductions(order, order.ledger, number)
  block(order, number, order.shortfall(number), details + obstacle(order, number))
}

fn too_few(shortage: Shortage) -> List<Text> {
  advice = "ask for more of {shortage.newest_kits.join(" or ")}"
  [
    "short: the boxes hold {shortage.in_boxes} of the {shortage.needed} that the job needs",
    "the kits that stand in for the old kit {shortage.old_kit} hold too few, so {advice}",
  ]
}

fn block(order: Order, number: Number, quantity: Int, details: [Text]) -> List<Text> {
  description = order.routes.catalog.parts.get(number)?.description else ""
  heading = "  {quantity} x {number}" + if description.is_empty() { "" } else { "  {description}" }
  [heading] + details.map(detail => "      {detail}")
}

// Lists each step that leads to a number once, since the paths through those steps can be
// countless.
fn chain(order: Order, ledger: Ledger, end: Number) -> List<Text> {
  var steps = Map<Number, List<(Number, Count)>>(), came_from = List<(Number, Number)>()
  for number in graph.reachable([end], each => ledger[each].demands.map(d => d.from)) {
    for demand in ledger[number].demands {
      came_from.push((number, demand.from))
      steps.get_or_insert(demand.from, []).push((number, demand.need.quantity))
    }
  }

  :sorted(numbers) =
    graph.dependency_order([end], came_from.sorted()) else panic("loops aren't followed")
  var lines = List<Text>()
  for number in numbers {
    entry = ledger[number]
    if entry.asked > 0 { lines.push("asked for {entry.asked} x {number}") }
    if entry.need.quantity < entry.asked + entry.demands.sum(demand => i128(demand.need.quantity)) {
      lines.push("these needs share {entry.need.quantity} x {number}")
    }

    if order.routes.by_number[number] is :replaced(notice, overruled) and number != end {
      lines += deductions(order, ledger, number)
      lines += step(order, notice, overruled, entry.shortfall(), steps[number])
    }
  }

  lines
}

// It may take more of a kit to make up the parts than the notice gives for `count` of the old
// number.
fn step(
  order: Order,
  notice: Notice,
  overruled: [Notice],
  count: Count,
  needs: [(Number, Count)],
) -> List<Text> {
  var shown = List<Text>(), added = List<Text>()
  for (number, needed) in needs {
    var given = i128(needed)
    if order.routes.is_kit(number) {
      given = min(given, i128(count) * named(order, notice, number))
    }

    shown.push("{given} x {number}")
    if given < needed {
      added.push("plus {needed - given} x {number} to make up the parts")
    }
  }

  ["{count} x {notice.replaced} -> {shown.join(" + ")} ({citation(notice, overruled)})"] + added
}

// How many of a kit a notice names, under all of its numbers.
fn named(order: Order, notice: Notice, kit: Number) -> i128 {
  newest = order.routes.newest(kit)
  same = notice.replacements.filter(item => order.routes.newest(item.number) == newest)
  same.sum(item => i128(item.quantity))
}

fn deductions(order: Order, ledger: Ledger, number: Number) -> List<Text> {
  entry = ledger[number]
  var lines = List<Text>()
  if entry.in_kits > 0 {
    lines.push("less {entry.in_kits} x {number} in {kits_with(order, number)}")
  }

  if entry.from_shelf > 0 { lines += less_stock(order, number) }
  lines
}

fn less_stock(order: Order, number: Number) -> List<Text> {
  order.taken_for(number)
    .map(stocked => "less {order.taken[stocked].count} x {stocked} from the shelf")
}

fn kits_with(order: Order, number: Number) -> Text {
  kits = order.kits.holding(number).map(holder => holder.kit)
  stocked = kits.flat_map(kit => order.taken_for(kit))
  Set.of(kits.filter(kit => order.quantity(kit) > 0) + stocked).keys().sorted().join(", ")
}

fn citation(notice: Notice, overruled: [Notice]) -> Text {
  if overruled.is_empty() { return "notice {notice.id}" }
  "notice {notice.id}, which overrules {overruled.map(other => other.id).join(", ")}"
}

fn obstacle(order: Order, number: Number) -> List<Text> {
  :blocked(cause) = order.routes.by_number[number] else return []
  match cause {
    :dead_end => dead_end(order.routes.catalog, number)
    :back_order => ["on back order: the supplier has no {number} today"]
    :loops(_) =>
      ["loop: these replacements go round in a circle"] + order.routes.loop_from(number).map(quote)
    :conflict(rivals) =>
      ["conflict: these notices fit equally well, and disagree"] + rivals.map(quote)
  }
}

fn dead_end(catalog: Catalog, number: Number) -> List<Text> {
  if not catalog.mentions(number) { return ["dead end: {number} isn't in the catalog"] }

  var lines: List<Text> = [
    "dead end: {number} isn't sold, and no notice for this machine replaces it",
  ]
  others = catalog.notices_for(number)
  if not others.is_empty() {
    lines += ["these notices are for other machines"] + others.map(quote)
  }

  lines
}

fn quote(notice: Notice) -> Text {
  var source = "notice {notice.id}"
  if not notice.models.is_empty() { source += "; models {notice.models.join(", ")}" }
  if not notice.serials.is_empty() { source += "; serials {serial_ranges(notice)}" }
  replacements = notice.replacements.map(item => "{item.quantity} x {item.number}").join(" + ")
  "  {notice.replaced} -> {replacements} ({source})"
}

fn serial_ranges(notice: Notice) -> Text { notice.serials.map(range => range.text()).join(", ") }

// A mistyped model or serial would quietly miss this machine's notices, and so order wrong parts.
fn warnings(order: Order) -> List<Text> {
  catalog = order.routes.catalog
  machine = order.routes.machine

  // A missed notice for a number on a kit's list changes the order too, and so does one for stock
  // that's taken, or for a number that it stands in for.
  from_shelf = graph.reachable(order.taken.keys(), number => {
    order.shelf.routes.by_number[number].successors()
  })

  met = (order.routes.oldest_first + from_shelf.keys()).flat_map(
    number => copy catalog.notices_for(number)
  )

  var lines = Set<Text>()
  if met.any(notice => not notice.models.is_empty()) and not catalog.names_model(machine.model) {
    lines.add(
      "Check the model: no notice names {machine.model}, and some for these parts name others."
    )
  }

  for notice in met {
    if notice.serials.is_empty() or not notice.covers_model(machine.model) { continue }
    if notice.serials.any(range => range.has_form_of(machine.serial)) { continue }
    lines.add(
      "Check the serial: it isn't written like {serial_ranges(notice)}, so notice {notice.id} wasn't followed."
    )
  }

  lines.into_list()
}
