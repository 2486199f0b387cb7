// The maker's notices: which fit a machine, and which to follow when several do.
import time
import ./items { Item, Number }
import ./serials { Serial, SerialRange }

pub data Machine { model: Text, serial: Serial }

pub data Notice {
  id: Text,
  replaced: Number,
  replacements: List<Item>,         // It takes all of these to replace one.
  models: List<Text> = [],          // With none, it covers every model.
  serials: List<SerialRange> = [],  // With none, it covers every serial.
  issued: time.Date? = none,
  says_use_up: Bool = false,  // Old stock may still be fitted.
}

pub fn Notice.covers_model(self, model: Text) -> Bool { @models.is_empty() or @models.has(model) }

pub fn Notice.fits(self, machine: Machine) -> Bool {
  // A notice for other models, or for other serials, never fits.
  claim if @models.size > 0 and not @models.has(machine.model) { not result }
  claim if result and @serials.size > 0 {
    any range in @serials { range.has(machine.serial) }
  }

  // And one that covers both this model and this serial is never passed over.
  claim if (@models.size == 0 or @models.has(machine.model)) and not result {
    @serials.size > 0 and every range in @serials { not range.has(machine.serial) }
  }

  @covers_model(machine.model)
    and (@serials.is_empty() or @serials.any(range => range.has(machine.serial)))
}

// How many of the model and the serial a notice is limited by.
pub fn Notice.limit_count(self) -> Int {
  (if @models.is_empty() { 0 } else { 1 }) + (if @serials.is_empty() { 0 } else { 1 })
}

// README.md's ranking, for claims. It's written apart from the code that it checks.
pub spec fn ranks_above(a: Notice, b: Notice) -> Bool {
  is_newer = a.issued is some(date) and b.issued is some(other) and other < date
  is_narrower(a, b) or (is_newer and not is_narrower(b, a))
}

spec fn is_narrower(a: Notice, b: Notice) -> Bool {
  (has_both_limits(a) and not has_both_limits(b)) or (has_no_limit(b) and not has_no_limit(a))
}

spec fn has_both_limits(notice: Notice) -> Bool {
  notice.models.size > 0 and notice.serials.size > 0
}

spec fn has_no_limit(notice: Notice) -> Bool {
  notice.models.size == 0 and notice.serials.size == 0
}

// The more specific notice wins, since it's the exception to the other. After that, the newer does.
pub fn Notice.outranks(self, other: Notice) -> Bool {
  claim result == ranks_above(self, other)

  if @limit_count() != other.limit_count() { return @limit_count() > other.limit_count() }
  @issued is some(date) and other.issued is some(other_date) and date > other_date
}

// They give the same parts in the same quantities, in any order.
pub spec fn agree(a: Notice, b: Notice) -> Bool {
  (every item in a.replacements { b.replacements.has(item) })
    and every item in b.replacements { a.replacements.has(item) }
}

fn Notice.agrees_with(self, other: Notice) -> Bool {
  claim result == agree(self, other)

  @replacements.all(item => other.replacements.has(item))
    and other.replacements.all(item => @replacements.has(item))
}

pub type Ruling = none_fits | follow(Notice, overruled: List<Notice>) | conflict(List<Notice>)

// A top notice fits the machine, and none that fits ranks above it.
pub spec fn is_top(notice: Notice, notices: [Notice], machine: Machine) -> Bool {
  notices.has(notice)
    and notice.fits(machine)
    and every other in notices { not (other.fits(machine) and ranks_above(other, notice)) }
}

// Following it is no guess, since every top notice says the same.
pub spec fn is_undisputed(notice: Notice, notices: [Notice], machine: Machine) -> Bool {
  is_top(notice, notices, machine) and every other in notices {
    if is_top(other, notices, machine) { agree(other, notice) }
  }
}

// The rivals are all of the top notices, and two of them disagree.
pub spec fn is_conflict(rivals: [Notice], notices: [Notice], machine: Machine) -> Bool {
  (every rival in rivals { is_top(rival, notices, machine) })
    and (every notice in notices {
      if is_top(notice, notices, machine) { rivals.has(notice) }
    })
    and any a in rivals {
      any b in rivals { not agree(a, b) }
    }
}

// Chooses among the notices for one number.
pub fn choose(notices: [Notice], machine: Machine) -> Ruling {
  claim (result is :none_fits) == not notices.any(notice => notice.fits(machine))
  claim if result is :follow(chosen, _) { is_undisputed(chosen, notices, machine) }
  claim if result is :conflict(rivals) { is_conflict(rivals, notices, machine) }

  // Top notices that disagree are always a conflict.
  claim every a in notices {
    every b in notices {
      if is_top(a, notices, machine) and is_top(b, notices, machine) and not agree(a, b) {
        result is :conflict(_)
      }
    }
  }

  fitting = notices.filter(notice => notice.fits(machine))
  if fitting.is_empty() { return :none_fits }

  leaders = fitting.filter(notice => not fitting.any(other => other.outranks(notice)))

  // The leaders are just the top notices.
  prove every leader in leaders { is_top(leader, notices, machine) }
  prove every notice in notices {
    if is_top(notice, notices, machine) { leaders.has(notice) }
  }

  chosen = leaders.first() else panic("notices can't outrank each other in a circle")
  if not leaders.all(leader => leader.agrees_with(chosen)) { return :conflict(leaders) }
  :follow(chosen, fitting.filter(notice => not notice.agrees_with(chosen)))
}

// Whether the notices with no limits would, by themselves, give what the `followed` one does.
pub fn is_for_all_machines(followed: Notice, notices: [Notice], machine: Machine) -> Bool {
  if followed.limit_count() == 0 { return true }
  unlimited = notices.filter(notice => notice.limit_count() == 0)
  choose(unlimited, machine) is :follow(general, _) and general.agrees_with(followed)
}

// Whether all the winning notices for one number let its old stock be fitted.
pub fn allow_using_up(notices: [Notice], machine: Machine) -> Bool {
  claim result == every notice in notices {
    if is_top(notice, notices, machine) { notice.says_use_up }
  }

  notices.all(notice => {
    notice.says_use_up
      or not notice.fits(machine)
      or notices.any(other => other.fits(machine) and other.outranks(notice))
  })
}
