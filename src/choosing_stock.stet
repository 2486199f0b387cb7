// Chooses which of the usable stock to offer a job.
part of order

// If the job still lacks something with all that stock, it may lack less with only some of it.
fn Order.using_what_helps(take self, offered: Lots) -> Order {
  from self
  proved require @has_no_spare_kit(), @shelf.can_supply(offered)
  claim if succeeds { result.is_same_job(old self) and result.has_no_spare_kit() }
  claim if succeeds and (old self).has_no_problem() { result.has_no_problem() }

  order = @using_what_is_safe(offered)
  fewer = order.making_way(offered)
  if fewer == offered { return order }
  trial = @using_what_is_safe(fewer)
  if trial.is_no_worse_than(order) and not order.is_no_worse_than(trial) { trial } else { order }
}

// The stock that's `offered`, less any that keeps the job from a kit with what it lacks.
fn Order.making_way(self, offered: Lots) -> Lots {
  proved require @shelf.can_supply(offered)
  claim if succeeds { @shelf.can_supply(result) }

  missing = @unresolved()
  if missing.is_empty() { return offered }

  totals = lots.add_up(offered)
  job = Job { request: @request, routes: @routes, kits: @kits.with_stock(totals.keys(), @routes) }
  settled = Draft { picks: @picks, ledger: @ledger }
  lots.pick(offered, job.making_way(@gross, settled, Set.of(missing), totals))
}

// Where the ledger goes by an old kit's list, stock can lead it to kits whose boxes are short. So
// if some stock makes the order worse, its halves are tried, until just the cause is left out.
fn Order.using_what_is_safe(take self, offered: Lots) -> Order {
  from self
  proved require @has_no_spare_kit(), @shelf.can_supply(offered)
  claim if succeeds { result.is_same_job(old self) and result.has_no_spare_kit() }
  claim if succeeds and (old self).has_no_problem() { result.has_no_problem() }

  var best = copy self, safe = Set<Number>()
  var batches: List<List<Number>> = [lots.add_up(offered).keys()]
  while batches.pop() is some(batch) {
    invariant best.is_same_job(self) and best.has_no_spare_kit()
    invariant if @has_no_problem() { best.has_no_problem() }

    tried = safe.union(Set.of(batch))
    some_lots = offered.filter((_, lot) => tried.has(lot.counted_at))
    trial = @using(some_lots, lots.add_up(some_lots))
    if trial.is_no_worse_than(best) {
      best = trial
      safe = tried
    } else if batch.size > 1 {
      batches.push(copy batch[batch.size / 2..])
      batches.push(copy batch[..batch.size / 2])
    }
  }

  best.reconsidered(offered.filter((_, lot) => safe.has(lot.counted_at)))
}

// An old part can rule out the kit that it leads to, and then stay on the shelf after all, since
// another kit brings it. So this gives the first kit its turn, and keeps whichever buys less.
fn Order.reconsidered(take self, offered: Lots) -> Order {
  from self
  proved require @has_no_spare_kit(), @shelf.can_supply(offered)
  claim if succeeds { result.is_same_job(old self) and result.has_no_spare_kit() }
  claim if succeeds and (old self).has_no_problem() { result.has_no_problem() }

  var totals = lots.add_up(offered)
  for number in totals.keys() {
    if @routes.is_replaced(number) and not @routes.is_kit(number) {
      totals[number] = @picks.count_taken(number)
    }
  }

  if totals == lots.add_up(offered) { return self }
  trial = @using(offered, relied_on: totals)
  if trial.is_no_worse_than(self) and trial.count_bought() <= @count_bought() {
    trial
  } else {
    self
  }
}

fn Order.count_bought(self) -> i128 { @lines().sum(number => i128(@quantity(number))) }

spec fn Order.has_no_problem(self) -> Bool {
  @shortages.is_empty() and every number, entry in @ledger {
    entry.shortfall() == 0 or @routes.by_number.get(number) is not some(:blocked(_))
  }
}

fn Order.is_no_worse_than(self, other: Order) -> Bool {
  proved require identical(@routes, other.routes)
  claim if result and other.has_no_problem() { @has_no_problem() }

  shortages.are_no_worse(@shortages, other.shortages) and @ledger.all((number, entry) => {
    @routes.by_number[number] is not :blocked(_) or entry.shortfall() <= other.shortfall(number)
  })
}

// The same job, settled again with that stock.
fn Order.using(take self, offered: Lots, relied_on: Totals) -> Order {
  from self
  proved require @shelf.can_supply(offered)
  claim if succeeds { result.is_same_job(old self) and result.has_no_spare_kit() }

  kits = @kits.with_stock(lots.add_up(offered).keys(), @routes)
  job = Job { request: @request, routes: @routes, kits }
  draft = job.settle(@gross, offered, relied_on)
  short = job.shortages_with(draft)
  Draft { picks, ledger } = take draft
  taken = lots.pick(offered, picks.taken)
  Order { ..self, kits, picks, taken, ledger, shortages: short }
}

spec fn Order.is_same_job(self, other: Order) -> Bool {
  identical(@request, other.request)
    and identical(@routes, other.routes)
    and identical(@shelf, other.shelf)
}
