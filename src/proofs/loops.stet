part of loops

proof fn step_leads(from: Number, to: Number, catalog: Catalog, machine: Machine) {
  require is_step(from, to, catalog, machine)
  claim leads_to(from, to, catalog, machine)
  prove joins(Chain { numbers: [from, to] }, from, to, catalog, machine)
}

proof fn chains_join(from: Number, via: Number, to: Number, catalog: Catalog, machine: Machine) {
  require leads_to(from, via, catalog, machine), leads_to(via, to, catalog, machine)

  about leads_to(from, via, catalog, machine), leads_to(via, to, catalog, machine)
  claim leads_to(from, to, catalog, machine)
  prove every a: Chain, b: Chain {
    if joins(a, from, via, catalog, machine) and joins(b, via, to, catalog, machine) {
      leads_to(from, to, catalog, machine)
    }
  } by {
    prove joins(Chain { numbers: a.numbers + b.numbers[1..] }, from, to, catalog, machine)
  }
}

proof fn all_lead_on(
  found: [Number],
  count: Int,
  start: Number,
  links: Links,
  catalog: Catalog,
  machine: Machine,
) {
  require 0 <= count <= found.size, is_search(found, start, links)
  require every from, linked in links {
    every to in linked { leads_to(from, to, catalog, machine) }
  }

  claim every at in 0..count { leads_to(start, found[at], catalog, machine) }

  if count > 0 {
    all_lead_on(found, count - 1, start, links, catalog, machine)
  }
}

proof fn all_lead_back(
  found: [Number],
  count: Int,
  start: Number,
  links: Links,
  catalog: Catalog,
  machine: Machine,
) {
  require 0 <= count <= found.size, is_search(found, start, links)
  require every to, linked in links {
    every from in linked { leads_to(from, to, catalog, machine) }
  }

  claim every at in 0..count { leads_to(found[at], start, catalog, machine) }

  if count > 0 {
    all_lead_back(found, count - 1, start, links, catalog, machine)
  }
}
