// Traces replacements that go round in a circle.
import graph
import ./catalog { Catalog }
import ./items { Number }
import ./notices { Machine, is_undisputed }

part proofs/loops

pub spec data Chain { numbers: List<Number> }

// The notice to follow for `from`, on this machine, has `to` among its replacements.
pub spec fn is_step(from: Number, to: Number, catalog: Catalog, machine: Machine) -> Bool {
  opaque
  filed = catalog.notices.get(from) else return false
  any notice in filed {
    is_undisputed(notice, filed, machine) and any item in notice.replacements { item.number == to }
  }
}

pub spec fn joins(
  chain: Chain,
  from: Number,
  to: Number,
  catalog: Catalog,
  machine: Machine,
) -> Bool {
  numbers = chain.numbers
  numbers.size >= 2
    and numbers[0] == from
    and numbers[numbers.size - 1] == to
    and every at in 1..numbers.size { is_step(numbers[at - 1], numbers[at], catalog, machine) }
}

// It takes at least one step, so only a number in a loop leads to itself.
pub spec fn leads_to(from: Number, to: Number, catalog: Catalog, machine: Machine) -> Bool {
  opaque
  any chain: Chain { joins(chain, from, to, catalog, machine) }
}

// The numbers of a strongly connected group that are in a loop. That's all of them, unless it's a
// single number that doesn't replace itself. Nothing is proved of how the groups are found, so this
// traces the ways from the first number and back to it.
pub fn among(group: [Number], catalog: Catalog, machine: Machine) -> Set<Number> {
  claim every number in result { leads_to(number, number, catalog, machine) }

  var newer = Map<Number, List<Number>>(), older = Map<Number, List<Number>>()
  for number in group {
    invariant every to, found in older {
      every from in found { leads_to(from, to, catalog, machine) }
    }

    replacements = successors(number, catalog, machine)
    for next in replacements {
      invariant every to, found in older {
        every from in found { leads_to(from, to, catalog, machine) }
      }

      older.get_or_insert(next, []).push(number)
    }

    newer[number] = replacements
  }

  first = group[0]
  after = reached(first, newer)
  before = reached(first, older)
  proof all_lead_on(after.keys(), after.size, first, newer, catalog, machine)
  proof all_lead_back(before.keys(), before.size, first, older, catalog, machine)

  // Such a number leads to the first, which leads back to it.
  prove every number in after {
    if before.has(number) { leads_to(number, number, catalog, machine) }
  } by {
    // The two chains join at the first number.
    chains_join(number, first, number, catalog, machine)
  }

  after.intersection(before)
}

fn successors(number: Number, catalog: Catalog, machine: Machine) -> List<Number> {
  claim every next in result { leads_to(number, next, catalog, machine) }

  :follow(notice, _) = notices.choose(catalog.notices_for(number), machine) else return []
  prove every item in notice.replacements { leads_to(number, item.number, catalog, machine) } by {
    step_leads(number, item.number, catalog, machine)
  }

  notice.replacements.map(item => item.number)
}

type Links = Map<Number, List<Number>>

spec fn is_linked(from: Number, to: Number, links: Links) -> Bool {
  links.get(from) is some(found) and found.has(to)
}

spec fn is_search(found: [Number], start: Number, links: Links) -> Bool {
  every at in 0..found.size {
    is_linked(start, found[at], links)
      or any earlier in 0..at { is_linked(found[earlier], found[at], links) }
  }
}

// All that's one or more links away.
fn reached(start: Number, links: Links) -> Set<Number> {
  claim is_search(result.keys(), start, links)

  graph.reachable(links.get(start) else [], number => links.get(number) else [])
}
