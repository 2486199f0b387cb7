// Chooses which of the usable stock to offer a job. Settling the job with all of it is usually
// right, but stock can do harm in three ways, and each has a step here that settles the job again:
//   1. It may leave the order less complete. `leave_out_harmful_stock` finds which stock does.
//   2. It may rule out a kit and then not be taken. `retry_ruled_out_kits` lets that kit compete.
//   3. It may keep the job from a kit that has what's lacking. `offer_that_makes_way` holds it back.
part of order

// `self` is the order for an empty shelf. Steps 1 and 2 are taken again after step 3.
fn Order.choose_stock(take self, offered: Lots) -> Order {
  from self
  proved require @has_no_spare_kit(), @shelf.can_supply(offered)
  claim if succeeds { result.is_same_job(old self) and result.has_no_spare_kit() }
  claim if succeeds and (old self).has_no_problem() { result.has_no_problem() }

  order = @best_with(offered)
  smaller_offer = order.offer_that_makes_way(offered)
  if smaller_offer == offered { return order }
  trial = @best_with(smaller_offer)
  if trial.is_no_worse_than(order) and not order.is_no_worse_than(trial) { trial } else { order }
}

// Steps 1 and 2, for one offer.
fn Order.best_with(take self, offered: Lots) -> Order {
  from self
  proved require @has_no_spare_kit(), @shelf.can_supply(offered)
  claim if succeeds { result.is_same_job(old self) and result.has_no_spare_kit() }
  claim if succeeds and (old self).has_no_problem() { result.has_no_problem() }

  (order, harmless) = @leave_out_harmful_stock(offered)
  order.retry_ruled_out_kits(counted_among(offered, harmless))
}

// Step 1. Where the ledger goes by an old kit's list, stock can lead it to kits whose boxes are
// short. So if some stock makes the order worse, its halves are tried, until just the cause is left
// out. Returns the order with the rest, and the numbers at which that's counted.
fn Order.leave_out_harmful_stock(take self, offered: Lots) -> (Order, Set<Number>) {
  from self
  proved require @has_no_spare_kit(), @shelf.can_supply(offered)
  claim if succeeds {
    result.0.is_same_job(old self) and result.0.has_no_spare_kit()
  }

  claim if succeeds and (old self).has_no_problem() { result.0.has_no_problem() }

  var best = copy self, harmless = Set<Number>()
  var batches: List<List<Number>> = [lots.add_up(offered).keys()]
  while batches.pop() is some(batch) {
    invariant best.is_same_job(self) and best.has_no_spare_kit()

    // Rule 9 rests on this.
    invariant if @has_no_problem() { best.has_no_problem() }

    tried = harmless.union(Set.of(batch))
    some_lots = counted_among(offered, tried)
    trial = @settled_with(some_lots, relied_on: lots.add_up(some_lots))
    if trial.is_no_worse_than(best) {
      best = trial
      harmless = tried
    } else if batch.size > 1 {
      batches.push(copy batch[batch.size / 2..])
      batches.push(copy batch[..batch.size / 2])
    }
  }

  (best, harmless)
}

fn counted_among(offered: Lots, numbers: Set<Number>) -> Lots {
  offered.filter((_, lot) => numbers.has(lot.counted_at))
}

// Step 2. An old part can rule out the kit that it leads to, and then stay on the shelf after all,
// since another kit brings it. So this relies only on the old parts that were taken, and keeps
// whichever order buys less.
fn Order.retry_ruled_out_kits(take self, offered: Lots) -> Order {
  from self
  proved require @has_no_spare_kit(), @shelf.can_supply(offered)
  claim if succeeds { result.is_same_job(old self) and result.has_no_spare_kit() }
  claim if succeeds and (old self).has_no_problem() { result.has_no_problem() }

  on_hand = lots.add_up(offered)
  var relied_on = copy on_hand
  for number, _ in on_hand {
    if @routes.is_replaced(number) and not @routes.is_kit(number) {
      relied_on[number] = @picks.count_taken(number)
    }
  }

  if relied_on == on_hand { return self }
  trial = @settled_with(offered, relied_on)
  if trial.is_no_worse_than(self) and trial.count_bought() <= @count_bought() {
    trial
  } else {
    self
  }
}

// Step 3. The stock that's `offered`, less any that keeps this order from a kit with what it lacks.
fn Order.offer_that_makes_way(self, offered: Lots) -> Lots {
  proved require @shelf.can_supply(offered)
  claim if succeeds { @shelf.can_supply(result) }

  missing = @unresolved()
  if missing.is_empty() { return offered }

  totals = lots.add_up(offered)
  job = Job { request: @request, routes: @routes, kits: @kits.with_stock(totals.keys(), @routes) }
  settled = Draft { picks: @picks, ledger: @ledger }
  lots.pick(offered, job.hold_back_old_stock(@gross, settled, Set.of(missing), totals))
}

// The same job, settled once with that stock. The result may be worse, so each caller compares.
fn Order.settled_with(take self, offered: Lots, relied_on: Totals) -> Order {
  from self
  proved require @shelf.can_supply(offered)
  claim if succeeds { result.is_same_job(old self) and result.has_no_spare_kit() }

  kits = @kits.with_stock(lots.add_up(offered).keys(), @routes)
  job = Job { request: @request, routes: @routes, kits }
  draft = job.settle(@gross, offered, relied_on)
  short = job.shortages_with(draft)
  Draft { picks, ledger } = take draft
  taken = lots.pick(offered, picks.taken)
  Order { ..self, kits, picks, taken, ledger, shortages: short }
}

fn Order.count_bought(self) -> i128 { @lines().sum(number => i128(@quantity(number))) }

// It lacks no more of anything, at the end of a chain or in the boxes.
fn Order.is_no_worse_than(self, other: Order) -> Bool {
  proved require identical(@routes, other.routes)
  claim if result and other.has_no_problem() { @has_no_problem() }

  shortages.are_no_worse(@shortages, other.shortages) and @ledger.all((number, entry) => {
    @routes.by_number[number] is not :blocked(_) or entry.shortfall() <= other.shortfall(number)
  })
}

spec fn Order.has_no_problem(self) -> Bool {
  @shortages.is_empty() and every number, entry in @ledger {
    entry.shortfall() == 0 or @routes.by_number.get(number) is not some(:blocked(_))
  }
}

proof fn complete_means_no_problem(order: Order) {
  claim order.is_complete() == order.has_no_problem()
}

spec fn Order.is_same_job(self, other: Order) -> Bool {
  identical(@request, other.request)
    and identical(@routes, other.routes)
    and identical(@shelf, other.shelf)
}
