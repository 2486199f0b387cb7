// The maker's notices: which fit a machine, and which to follow when several do.
import time
import ./items { Item, Number }
import ./serials { Serial, SerialRange }

pub data Machine { model: Text, serial: Serial }

pub data Notice {
  id: Text,
  replaced: Number,
  replacements: List<Item>,         // It takes all of these to replace one.
  models: List<Text> = [],          // With none, it covers every model.
  serials: List<SerialRange> = [],  // With none, it covers every serial.
  issued: time.Date? = none,
}

pub fn Notice.covers_model(self, model: Text) -> Bool { @models.is_empty() or @models.has(model) }

pub fn Notice.fits(self, machine: Machine) -> Bool {
  // A notice for other models, or for other serials, never fits.
  claim if @models.size > 0 and not @models.has(machine.model) { not result }
  claim if result and @serials.size > 0 {
    any range in @serials { range.has(machine.serial) }
  }

  // And one that covers both this model and this serial is never passed over.
  claim if (@models.size == 0 or @models.has(machine.model)) and not result {
    @serials.size > 0 and every range in @serials { not range.has(machine.serial) }
  }

  @covers_model(machine.model)
    and (@serials.is_empty() or @serials.any(range => range.has(machine.serial)))
}

// How many of the model and the serial a notice is limited by.
pub fn Notice.limit_count(self) -> Int {
  (if @models.is_empty() { 0 } else { 1 }) + (if @serials.is_empty() { 0 } else { 1 })
}

// The more specific notice wins, since it's the exception to the other. After that, the newer does.
pub fn Notice.outranks(self, other: Notice) -> Bool {
  if @limit_count() != other.limit_count() { return @limit_count() > other.limit_count() }
  @issued is some(date) and other.issued is some(other_date) and date > other_date
}

fn Notice.agrees_with(self, other: Notice) -> Bool {
  @replacements.all(item => other.replacements.has(item))
    and other.replacements.all(item => @replacements.has(item))
}

pub type Ruling = none_fits | follow(Notice, overruled: List<Notice>) | conflict(List<Notice>)

// Chooses among the notices for one number.
pub fn choose(notices: [Notice], machine: Machine) -> Ruling {
  claim (result is :none_fits) == not notices.any(notice => notice.fits(machine))
  claim if result is :follow(chosen, _) { notices.has(chosen) and chosen.fits(machine) }
  claim if result is :follow(chosen, _) {
    every other in notices { not (other.fits(machine) and other.outranks(chosen)) }
  }

  fitting = notices.filter(notice => notice.fits(machine))
  if fitting.is_empty() { return :none_fits }

  leaders = fitting.filter(notice => not fitting.any(other => other.outranks(notice)))
  chosen = leaders.first() else panic("notices can't outrank each other in a circle")
  if not leaders.all(leader => leader.agrees_with(chosen)) { return :conflict(leaders) }
  :follow(chosen, fitting.filter(notice => not notice.agrees_with(chosen)))
}
