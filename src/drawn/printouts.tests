// Reads a printed order back, and checks its chains as a clerk could, with the catalog at hand.
import ../items { Item }
import ./makers { Counts, Maker }

pub table Section | title: Str {
  to_order        | "To order:"
  included        | "Included in those kits:"
  unresolved      | "Cannot be ordered:"
}

// One line of a section, with its chain and then the remarks below that.
data Block { section: Section, item: Item, chain: List<Line> = [], remarks: List<Text> = [] }

type Line =
  | asked(Item)
  | share(Item)
  | less(Item, kits: List<Text>)
  | step(Item, replacements: List<Item>, citation: Text)
  | plus(Item)

pub type Printout { pub readonly heading: Text, blocks: List<Block> }

pub fn Printout.read(text: Str) -> Printout {
  lines = text.lines().filter(line => not line.is_empty())
  var blocks = List<Block>(), section: Section? = none
  for line in lines[1..] {
    // Warnings have their own tests.
    if section is none and line.starts_with("Check the ") { continue }
    if line.strip_prefix("      ") is some(detail) {
      edit block = blocks[blocks.size - 1]
      if read_line(detail) is some(step) {
        block.chain.push(step)
      } else {
        block.remarks.push(detail)
      }
    } else if line.starts_with("  ") {
      blocks.push(Block { section: section else panic("no section"), item: read_item(line) })
    } else {
      section = Section.all.first_where(known => known.title == line) else panic("a stray line")
    }
  }

  Printout { heading: lines[0], blocks }
}

fn read_item(text: Str) -> Item {
  [quantity, "x", number] = text.words().list() else panic("not an item")
  Item { number, quantity: quantity.to_int() else panic("not a quantity") }
}

fn read_line(text: Str) -> Line? {
  if text.starts_with(" ") { return none }
  if text.strip_prefix("asked for ") is some(item) { return :asked(read_item(item)) }
  if text.strip_prefix("these needs share ") is some(item) { return :share(read_item(item)) }
  if text.strip_prefix("plus ")?.strip_suffix(" to make up the parts") is some(item) {
    return :plus(read_item(item))
  }

  if text.strip_prefix("less ")?.cut_text(" in ") is some((item, some(kits))) {
    return :less(read_item(item), kits.split_text(", ").map(kit => "{kit}"))
  }

  (item, rest) = text.cut_text(" -> ")
  (replacements, citation) = (try rest).cut_text(" (")
  :step(
    read_item(item),
    replacements.split_text(" + ").map(read_item),
    (try citation).trim_suffix(")"),
  )
}

pub fn Printout.items(self, section: Section) -> List<Item> {
  @blocks.filter(block => block.section == section).map(block => block.item)
}

// Its chain is that of a job in which no kit brings any extras.
fn Block.is_kept_for_extras(self) -> Bool { @section == :to_order and not @remarks.is_empty() }

// `credits` has the order's own count from the kits, for just the pieces that may be tied up.
pub fn Printout.check_chains(self, maker: Maker, request: [Item], credits: Counts) {
  kits = @items(:to_order).filter(item => maker.boxes.has(item.number))
  for piece, count in credits {
    check_credit(piece, count, maker, request, kits, @shared_by_old_kits(piece, maker))
  }

  for block in @blocks {
    check_end(block, replay(block, maker, request, kits, credits), maker, kits, credits)
  }

  // Rule 5. Each number that was asked for is shown, and so is each replacement of each step.
  lines = @blocks.flat_map(block => copy block.chain)
  for item in request { expect lines.has(:asked(item)) }

  shown = steps(lines)
  for block in @blocks {
    if block.is_kept_for_extras() { continue }
    for (number, _) in steps(block.chain) {
      expect maker.notices[number].replacements.all(next => shown.has((number, next.number)))
    }
  }
}

// No step shows more than its notice `gives` for one of the old number. More may follow only if the
// step shows all of that, and together they're what the order has `passed_on`.
pub fn Printout.check_quantities(
  self,
  gives: fn(Text, Text) -> Int,
  passed_on: fn(Text, Text) -> Int,
) {
  for block in @blocks {
    for at, line in block.chain {
      :step(item, replacements, _) = line else continue
      after = block.chain[at + 1..]
      added = after[..after.find_where(later => later is not :plus(_)) else after.size]
      for next in replacements {
        given = item.quantity * gives(item.number, next.number)
        more = added.sum(later => match later {
          :plus(rest) if rest.number == next.number => rest.quantity
          else => 0
        })

        expect next.quantity == given or (next.quantity < given and more == 0)
        expect block.is_kept_for_extras()
          or next.quantity + more == passed_on(item.number, next.number)
      }
    }
  }
}

// The most of a kit that's shown to replace an older one. Any that are asked for share those.
fn Printout.shared_by_old_kits(self, kit: Text, maker: Maker) -> Int {
  quantities = @blocks.flat_map(block => copy block.chain).flat_map(line => {
    :step(item, replacements, _) = line else return []
    if not maker.boxes.has(item.number) or maker.kit_for.get(item.number) != kit { return [] }
    replacements.filter(next => next.number == kit).map(next => Int(next.quantity))
  })

  quantities.max() else 0
}

// Each old number, paired with each replacement that's shown for it.
fn steps(lines: [Line]) -> List<(Text, Text)> {
  lines.flat_map(line => {
    :step(item, replacements, _) = line else return []
    replacements.map(next => (item.number, next.number))
  })
}

// Does a chain's arithmetic, and returns how many of its last number that leaves.
fn replay(block: Block, maker: Maker, request: [Item], kits: [Item], credits: Counts) -> Int {
  var needs = Map<Text, List<Int>>()
  for line in block.chain {
    match line {
      :asked(item) => {
        expect request.has(item)
        needs.get_or_insert(item.number, []).push(item.quantity)
      }
      :share(item) => {
        expect maker.boxes.has(item.number) and item.quantity < needs[item.number].sum()
        expect needs[item.number].all(need => need <= item.quantity)
        needs[item.number] = [item.quantity]
      }
      :less(item, named) => {
        expect item.quantity == credited(item.number, named, maker, kits, credits)
        needs[item.number].push(-item.quantity)
      }
      :step(item, replacements, citation) => {
        notice = maker.notices[item.number]
        expect citation
          == "notice {notice.id}" + if notice.overrules { ", which overrules X" } else { "" }
        expect needs.swap_remove(item.number)?.sum() == item.quantity
        for next in replacements {
          check_step(item, next, maker)
          needs.get_or_insert(next.number, []).push(next.quantity)
        }
      }
      :plus(item) => {
        edit needed = needs[item.number]
        needed[needed.size - 1] += item.quantity
      }
    }
  }

  expect needs.keys() == [block.item.number]
  needs[block.item.number].sum()
}

fn check_step(item: Item, next: Item, maker: Maker) {
  listed = maker.notices[item.number].replacements.filter(other => other.number == next.number)
  expect listed.size == 1
  if maker.kit_for.get(item.number) != next.number {
    expect next.quantity == item.quantity * listed[0].quantity
  } else if not maker.kit_for.has(next.number) {
    // The count of a kit that's replaced in turn depends on the later kits. boxes.tests judges it.
    expect next.quantity == item.quantity.ceil_div(maker.worth(item.number)[next.number])
  }
}

// How many of a number some kits bring, apart from those in the kits that replace it.
fn brought(number: Text, maker: Maker, kits: [Item]) -> Int {
  var worth: Counts = Map.of(maker.worth(number).keys(), kit => (kit, 0))
  worth[number] = 1
  maker.count(kits.filter(kit => kit.number != number), worth)
}

// How many of those count. Just the `named` kits must bring any.
fn credited(number: Text, named: [Text], maker: Maker, kits: [Item], credits: Counts) -> Int {
  expect named == kits.filter(kit => brought(number, maker, [kit]) > 0).map(kit => kit.number)
  credits.get(number) else brought(number, maker, kits)
}

// Only the pieces in old kits that are asked for and come packed may go uncounted, and even those
// serve a job that asks for the piece itself, beyond any that are `shared` with an old kit.
fn check_credit(piece: Text, count: Int, maker: Maker, request: [Item], kits: [Item], shared: Int) {
  // A kit that's broken up, is no use or holds its own replacement counts only as its contents.
  is_opened = maker.made_of.has(piece) or not maker.worth(piece).has(piece)
  all = if is_opened { 0 } else { brought(piece, maker, kits) }
  tied_up = request
    .filter(item => maker.boxes.has(item.number) and maker.kit_for.has(item.number))
    .sum(whole => {
      min(whole.quantity, brought(whole.number, maker, kits))
        * brought(piece, maker, [Item { number: whole.number }])
    })

  asked = request.first_where(item => item.number == piece)?.quantity else 0
  expect max(all - tied_up, min(all, asked - shared)) <= count <= all
}

fn check_end(block: Block, needed: Int, maker: Maker, kits: [Item], credits: Counts) {
  Item { number, quantity } = block.item
  match block.section {
    :to_order => if block.is_kept_for_extras() {
      expect quantity <= needed
      expect block.remarks
        == ["the job needs {quantity} for the parts inside, which are listed below"]
    } else {
      expect quantity == needed
    }
    :included => {
      named = block.remarks[0].trim_prefix("comes in ").split_text(", ").map(kit => "{kit}")
      expect quantity == min(needed, credited(number, named, maker, kits, credits))
      is_told_here = quantity == needed and maker.faults.get(number) is some(:loops | :conflict)
      expect block.remarks[1..].sorted()
        == if is_told_here { explanation(number, maker) } else { [] }
    }
    :unresolved => if credits.has(number) and not maker.faults.has(number) {
      ["short:", "the", "boxes", "hold", held, "of", "the", total, ..] =
        block.remarks[0].words().list() else panic("not a shortage")
      expect total.to_int() == held.to_int().map(count => count + quantity)
      expect quantity <= needed and block.remarks.size == 2
    } else {
      expect quantity == needed
      expect block.remarks.sorted() == explanation(number, maker)
    }
  }
}

// The lines are sorted, since a conflict's notices come in the catalog's order.
fn explanation(number: Text, maker: Maker) -> List<Text> {
  if maker.back_orders.has(number) { return ["on back order: the supplier has no {number} today"] }
  match maker.faults[number] {
    :dead_end => ["dead end: {number} isn't sold, and no notice for this machine replaces it"]
    :loops => [
      "  L-{number} -> 1 x {number} (notice 2)",
      "  {number} -> 1 x L-{number} (notice 1)",
      "loop: these replacements go round in a circle",
    ]
    :conflict => [
      "  {number} -> 1 x GLUE (notice 1)",
      "  {number} -> 2 x GLUE (notice 2)",
      "conflict: these notices fit equally well, and disagree",
    ]
  }
}
