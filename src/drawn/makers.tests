// Draws catalogs in which kits hold and replace each other, and has a slow model of their boxes.
// The model never works out an order. It only counts what a pile of boxes lacks.
import random
import ../helpers { Lists, closure, draw, for_others, for_washer, parse_items, written }
import ../items { Item }

pub type Counts = Map<Text, Int>

pub data Followed { id: Text, replacements: List<Item>, overrules: Bool = false }
pub type Fault = dead_end | loops | conflict

// A catalog's lines, and what they mean on the washer.
pub data Maker {
  lines: List<Text> = [],
  boxes: Lists = Map(),              // what each kit lists
  kit_for: Map<Text, Text> = Map(),  // the kit that replaces a part or an older kit
  made_of: Lists = Map(),            // the numbers that are replaced by several, or by a loose part
  sold_loose: Set<Text> = Set(),
  standard_kits: Set<Text> = Set(),  // still sold, and replaced only on some machines
  notices: Map<Text, Followed> = Map(),
  faults: Map<Text, Fault> = Map(),
  use_up: Set<Text> = Set(),       // the numbers whose notices say so
  back_orders: Set<Text> = Set(),  // of the numbers that could otherwise be ordered
}

// Adds a notice that the washer follows, beside one that doesn't fit it or is overruled.
fn Maker.announce(edit self, edit rng: random.Rng, number: Text, replacements: [Item]) {
  (right, wrong, overrules) = match rng.below(4) {
    0 => ("", "| {for_others(edit rng)}", false)
    1 => ("| {for_washer(edit rng)}", "| {for_others(edit rng)}", false)
    2 => ("| {for_washer(edit rng)}", "| issued 2030-01-01", true)
    else => ("| issued 2021-01-01", "| issued 2020-12-31", true)
  }

  @add_notice(number, Followed { id: "N-{number}", replacements, overrules }, right)
  @lines.push("notice X | {number} -> WRONG {wrong}")
}

fn Maker.add_notice(edit self, number: Text, notice: Followed, fields: Str) {
  @lines.push("notice {notice.id} | {number} -> {written(notice.replacements)} {fields}")
  @notices[number] = notice
}

// These four write out a catalog by hand. Their lists have spaces between the items.
pub fn Maker.sell_part(edit self, part: Text) {
  @sold_loose.add(part)
  @lines.push("part {part}")
}

pub fn Maker.list_kit(edit self, kit: Text, holds: Str, is_sold: Bool = true) {
  @boxes[kit] = parse_items(holds)
  last_field = if is_sold { "" } else { " | discontinued" }
  @lines.push("kit {kit} | holds {written(@boxes[kit])}{last_field}")
}

// The kit comes first among the replacements.
pub fn Maker.replace_by_kit(edit self, number: Text, by: Str) {
  replacements = parse_items(by)
  @kit_for[number] = replacements[0].number
  @add_notice(number, Followed { id: "N-{number}", replacements }, "")
}

pub fn Maker.replace_by_pieces(edit self, number: Text, by: Str) {
  @made_of[number] = parse_items(by)
  @add_notice(number, Followed { id: "N-{number}", replacements: @made_of[number] }, "")
}

// Each kit is sold, or is replaced by another with contents of its own, or is broken up.
fn Maker.add_kits(edit self, edit rng: random.Rng, parts: [Text]) {
  // Two kits with one list could be one kit under two numbers, and `renumber` draws those.
  while @boxes.size < 6 {
    list = draw(edit rng, parts + @boxes.keys(), 4, 3)
    if @boxes.all((_, other) => Set.of(other) != Set.of(list)) { @boxes["K{@boxes.size}"] = list }
  }

  by_age = rng.sample(@boxes.keys(), @boxes.size)
  for at, kit in by_age {
    var line = "kit {kit} | holds {written(@boxes[kit])}"
    if rng.chance(0.5) and rng.choice(by_age[at + 1..]) is some(newer) {
      @kit_for[kit] = newer
      if rng.chance(0.4) and @can_be_standard(kit) {
        @standard_kits.add(kit)
      } else {
        line += " | discontinued"
      }
    } else if rng.chance(0.3) and @can_break_up(kit) {
      @made_of[kit] = @boxes[kit]
      @announce(edit rng, kit, @boxes[kit])
      line += " | discontinued"
    }

    @lines.push(line)
  }
}

// Something else may go along with the newer kit.
fn Maker.announce_newer_kit(edit self, edit rng: random.Rng, kit: Text) {
  var replacements: List<Item> = [Item { number: @kit_for.get(kit) else return }]
  if rng.chance(0.4) and @can_add_glue(kit) { replacements.push(Item { number: "GLUE" }) }
  if @standard_kits.has(kit) {
    @add_notice(kit, Followed { id: "N-{kit}", replacements }, "| {for_washer(edit rng)}")
  } else {
    @announce(edit rng, kit, replacements)
  }
}

// A later kit has to hold something that leads to this one, or it would only go along with the
// glue. The other two conditions leave out a kit that holds just some of its replacements, and
// README.md's limit on split kits. whole_kits.tests and splits.tests cover those.
fn Maker.can_add_glue(self, kit: Text) -> Bool {
  earlier = [kit] + @kit_for.keys().filter(number => @kits_after(number).has(kit))
  later = @kits_after(kit)
  later.any(newer => @count(@boxes[newer], Map.of(earlier, number => (number, 1))) > 0)
    and not earlier.any(older => closure(older, @boxes).has_any(Set.of(later)))
    and later.all(newer => not @kit_for.has(newer) or not @is_an_extra(newer))
}

fn Maker.is_an_extra(self, kit: Text) -> Bool {
  @boxes.keys().any(outer => {
    outer != kit and closure(outer, @boxes).has(kit) and not @kits_after(kit).has(outer)
  })
}

// The model opens a kit that holds its own replacement, and takes that replacement to be of use.
fn Maker.can_be_standard(self, kit: Text) -> Bool {
  not @made_of.keys().any(broken => @boxes.has(broken) and @lists(broken, kit))
    and not @boxes.keys()
      .any(older => @kits_after(older).has(kit) and closure(older, @boxes).has(kit))
}

// The model doesn't share loose parts among the numbers that lead to a kit. And a kit that lacks
// some of its replacements, as one with a standard part or kit does, is left to
// whole_kits.tests.
fn Maker.can_break_up(self, kit: Text) -> Bool {
  @boxes[kit].size > 1
    and not @kit_for.values().has(kit)
    and not @boxes[kit].any(item => item.number == "STANDARD" or @standard_kits.has(item.number))
}

// A part is replaced by a kit, which mostly holds it, or is sold loose, or can't be ordered.
fn Maker.add_part(edit self, edit rng: random.Rng, part: Text) {
  @made_of["OLD-{part}"] = [Item { number: part }]
  @announce(edit rng, "OLD-{part}", [Item { number: part }])

  var kits = @boxes.keys().filter(kit => not @made_of.has(kit))
  if rng.chance(0.8) { kits.retain(kit => closure(kit, @boxes).has(part)) }
  if rng.chance(0.6) and rng.choice(kits) is some(kit) {
    @kit_for[part] = kit
    var replacements: List<Item> = [Item { number: kit }]
    if rng.chance(0.3) and @lists(kit, part) {
      replacements.push(Item { number: "GLUE", quantity: 2 })
    }

    @announce(edit rng, part, replacements)
    if rng.chance(0.5) and @comes_in_a_kit_after(part, part) { @lines.push("part {part}") }
  } else if rng.chance(0.6) {
    @sell_part(part)
  } else {
    @faults[part] = Fault.all[rng.below(Fault.all.size)]
    @lines += match @faults[part] {
      :dead_end => ["part {part} | discontinued"]
      :loops => ["part {part}", "notice 1 | {part} -> L-{part}", "notice 2 | L-{part} -> {part}"]
      :conflict => ["part {part}", "notice 1 | {part} -> GLUE", "notice 2 | {part} -> GLUE:2"]
    }
  }
}

// SPECIAL is sold loose, or is replaced by a kit that holds it, and may hold STANDARD as well.
fn Maker.add_special(edit self, edit rng: random.Rng) {
  kits = @boxes.keys().filter(kit => not @made_of.has(kit) and closure(kit, @boxes).has("SPECIAL"))
  if rng.chance(0.5) and rng.choice(kits) is some(kit) {
    @kit_for["SPECIAL"] = kit
    @announce(edit rng, "SPECIAL", [Item { number: kit }])
  } else {
    @sold_loose.add("SPECIAL")
  }
}

// Whether any kit that replaces `replaced` in turn has `number` somewhere in its box.
fn Maker.comes_in_a_kit_after(self, replaced: Text, number: Text) -> Bool {
  @kits_after(replaced).any(kit => {
    @boxes[kit].any(item => closure(item.number, @boxes).has_any(Set.of([number, "OLD-{number}"])))
  })
}

fn Maker.lists(self, kit: Text, number: Text) -> Bool {
  @boxes[kit].any(item => item.number == number)
}

pub fn draw_maker(edit rng: random.Rng) -> Maker {
  // The STANDARD in a kit is no use on the washer. No kit holds GLUE.
  var maker = Maker { lines: ["part GLUE", "part SPECIAL", "part STANDARD"] }
  upgrade = Followed { id: "N", replacements: [Item { number: "SPECIAL" }] }
  maker.add_notice("STANDARD", upgrade, "| {for_washer(edit rng)}")
  maker.made_of["STANDARD"] = upgrade.replacements

  parts = List.filled_by(4, i => "P{i}")
  maker.add_kits(edit rng, parts + ["OLD-P0", "OLD-P1", "STANDARD", "SPECIAL"])
  for part in parts { maker.add_part(edit rng, part) }
  maker.add_special(edit rng)
  for kit in maker.boxes.keys() { maker.announce_newer_kit(edit rng, kit) }

  // Any kits among these only go along with the loose part.
  for assembly in ["A0", "A1"] {
    pieces = draw(edit rng, parts, 2, 2) + draw(edit rng, maker.boxes.keys() + ["OLD-P0"], 2, 2)
    maker.made_of[assembly] = pieces
    maker.announce(edit rng, assembly, pieces)
  }

  rng.shuffle(edit maker.lines)
  maker
}

// Adds `use up` to most notices. The model counts some numbers only as their pieces, and so their
// stock is left to models.tests, splits.tests and whole_kits.tests.
pub fn Maker.allow_old_stock(edit self, edit rng: random.Rng) {
  for number, notice in @notices {
    is_opened =
      (@made_of.has(number) and not number.starts_with("OLD-")) or not @worth(number).has(number)
    if is_opened or rng.chance(0.15) { continue }
    @use_up.add(number)
    for edit line in @lines {
      if line.starts_with("notice {notice.id} |") { line.add(" | use up") }
    }
  }
}

// Returns the supplier's list, which may name any number but glue, since the model doesn't count
// it.
pub fn Maker.run_out(edit self, edit rng: random.Rng) -> Set<Text> {
  listed = Set.of(@numbers().filter(number => number != "GLUE" and rng.chance(0.4)))
  @back_orders = listed.filter(number => not @notices.has(number) and not @faults.has(number))
  listed
}

pub fn Maker.is_usable(self, number: Text) -> Bool {
  notice = @notices.get(number) else return @faults.get(number) is none | some(:dead_end)
  @use_up.has(number) and notice.replacements.all(item => @is_usable(item.number))
}

pub fn Maker.may_save_glue(self, number: Text) -> Bool {
  closure(number, @boxes).any(piece => @leads_to_glue(piece))
}

fn Maker.leads_to_glue(self, number: Text) -> Bool {
  notice = @notices.get(number) else return number == "GLUE"
  notice.replacements.any(item => @leads_to_glue(item.number))
}

pub fn Maker.numbers(self) -> List<Text> {
  Set.of(@boxes.keys() + @notices.keys() + @faults.keys() + @sold_loose.keys() + ["GLUE"]).keys()
}

pub fn Maker.draw_job(self, edit rng: random.Rng) -> List<Item> {
  draw(edit rng, @boxes.keys() + @made_of.keys() + ["P0", "P1", "SPECIAL"], 6, 9)
}

// What it would take to replace an old kit, and is in another that the job may use whole. This
// model counts each part apart, and so may then lack too little. whole_kits.tests counts those.
pub fn Maker.tied_pieces(self, request: [Item], taken: [Text] = []) -> Set<Text> {
  var steps = copy @made_of
  for number, kit in @kit_for { steps[number] = [Item { number: kit }] }

  needed = request.flat_map(item => closure(item.number, @made_of).keys())
  old_kits = needed.filter(number => @boxes.has(number) and steps.has(number))
  var pieces = Set<Text>()
  for whole in request.map(item => item.number) {
    may_arrive = taken.has(whole) or @boxes.keys().any(kit => @lists(kit, whole))
    if not (may_arrive and @kit_for.has(whole) and @boxes.has(whole)) { continue }
    inside = closure(whole, @boxes).map(number => "{number.trim_prefix("OLD-")}")
    for kit in old_kits.filter(other => other != whole) {
      onward = closure(kit, steps)
      pieces.extend(inside.filter(piece => piece != whole and piece != kit and onward.has(piece)))
    }
  }

  pieces
}

// The kits that replace a number in turn.
fn Maker.kits_after(self, number: Text) -> List<Text> {
  kit = @kit_for.get(number) else return []
  [kit] + @kits_after(kit)
}

// Adds up the pieces in a pile that have a `worth`, and opens the boxes that have none.
pub fn Maker.count(self, pile: [Item], worth: Counts) -> Int {
  pile.sum(item => {
    number = item.number.trim_prefix("OLD-")
    item.quantity * (worth.get(number) else @count_inside(number, worth))
  })
}

// Of the numbers that a standard kit replaces, the washer takes those that a later kit has too.
fn Maker.count_inside(self, kit: Text, worth: Counts) -> Int {
  list = @boxes.get(kit) else return 0
  if not @is_no_use(kit) { return @count(list, worth) }
  @count(list, worth.filter((number, _) => {
    not @kits_after(number).has(kit) or @comes_in_a_kit_after(kit, number)
  }))
}

fn Maker.is_no_use(self, kit: Text) -> Bool {
  @standard_kits.has(kit) and not @comes_in_a_kit_after(kit, kit)
}

// How many of `wanted` each number on its chain is good for. A kit that holds none is as good as
// what came before it, and one that's no use or holds its own replacement is good only for its
// contents.
pub fn Maker.worth(self, wanted: Text) -> Counts {
  chain = [wanted] + @kits_after(wanted)
  whole = chain.filter(number => {
    not @is_no_use(number) and not @kits_after(number).any(kit => closure(number, @boxes).has(kit))
  })

  var worth: Counts = Map.of(whole, number => (number, 0)), latest = 1
  for number in chain {
    inside = @count(@boxes.get(number) else [], worth)
    if inside > 0 { latest = inside }
    if whole.has(number) { worth[number] = latest }
  }

  worth
}

// What the job still needs once a pile has come.
pub fn Maker.lacking(self, request: [Item], pile: [Item]) -> Counts {
  var needs: Counts = Map(), waiting = copy request
  while waiting.pop() is some(item) {
    if @made_of.get(item.number) is some(pieces) {
      for _ in 0..item.quantity { waiting.extend(pieces) }
    } else {
      needs.get_or_insert(item.number, 0) += item.quantity
    }
  }

  for number in needs.keys() { needs[number] -= @count(pile, @worth(number)) }
  needs.filter((_, count) => count > 0)
}
