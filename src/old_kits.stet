// Works out which numbers with no line in the catalog are earlier numbers of a kit, on one machine.
// README.md has the rule.
import graph
import ./items { Number }
import ./routes { Predecessors, Routes }

// Returns the earlier numbers that `routes` doesn't know yet, each with its kit. A number that the
// rule gives to several kits belongs to the first of them along its chain.
pub fn find(routes: Routes) -> Map<Number, Number> {
  claim every number, _ in result { not routes.catalog.parts.has(number) }

  older = routes.predecessors()
  junctions = older.keys().filter(number => is_unknown_junction(number, older, routes))
  past_junctions = graph.reachable(junctions, number => one_for_one(number, routes))

  var found = Map<Number, Number>()
  for kit in routes.oldest_first {
    if not (routes.catalog.is_kit(kit) and past_junctions.has(kit)) { continue }
    onward = graph.reachable(meeting_points(kit, older, routes), number => {
      if number == kit { [] } else { one_for_one(number, routes) }
    })

    for number in onward {
      if is_unknown(number, routes) and not found.has(number) { found[number] = kit }
    }
  }

  found
}

// Nothing says yet whether it's a kit or a loose part.
fn is_unknown(number: Number, routes: Routes) -> Bool {
  not routes.catalog.parts.has(number) and not routes.is_kit(number)
}

fn is_unknown_junction(number: Number, older: Predecessors, routes: Routes) -> Bool {
  (older.get(number)?.size else 0) > 1 and is_unknown(number, routes)
}

fn one_for_one(number: Number, routes: Routes) -> List<Number> {
  if routes.sole_successor(number) is some(next) { [next] } else { [] }
}

// The unknown numbers where different parts of a kit first meet, and then go on one for one to it.
fn meeting_points(kit: Number, older: Predecessors, routes: Routes) -> List<Number> {
  junctions = graph
    .reachable([kit], number => {
      (older.get(number) else []).filter(before => routes.sole_successor(before) is not none)
    })
    .into_list()
    .filter(number => is_unknown_junction(number, older, routes))

  held = graph.reachable([kit], number => routes.contents(number).map(item => item.number))
  leading_there = graph.reachable(junctions, number => older.get(number) else [])
  var chains_through = Map<Number, Int>()
  for part in held {
    if not leading_there.has(part) { continue }
    chain = graph.reachable([part], number => {
      routes.by_number[number].successors().filter(next => leading_there.has(next))
    })

    for number in chain { chains_through.increment(number) }
  }

  // If all the chains through a number also pass one just before it, they had met already.
  junctions.filter(number => {
    not held.has(number)
      and chains_through.get(number) is some(count)
      and older[number].all(before => (chains_through.get(before) else 0) < count)
  })
}
