// The oddities that she has visited, in the order that she found them.
import json { Json }
import ./oddity { Oddity }

pub type Guidebook {
  pub readonly entries: List<Oddity>,
  // How many fresh starts led to it, if any did. By this a tab can tell that it has missed one.
  fresh_starts: Size? = none,
}
  // allow(slow-guard): with fourteen oddities, the fifteenth entry is sure to be a repeat.
  claim every later in 0..@entries.size {
    every earlier in 0..later { @entries[earlier] != @entries[later] }
  }

  // Nothing that's done to a guidebook loses an entry or moves one.
  claim every method {
    @entries.size >= old @entries.size and @entries[..old @entries.size] == old @entries
  }

pub Guidebook is Json

pub fn Guidebook.new() -> Guidebook { Guidebook { entries: [] } }

// The empty guidebook that takes this one's place.
pub fn Guidebook.fresh(self) -> Guidebook {
  claim result.entries.is_empty() and result.edition() > @edition()

  Guidebook { entries: [], fresh_starts: @edition() + 1 }
}

fn Guidebook.edition(self) -> Size { @fresh_starts else 0 }

// Whether this is the same guidebook, with perhaps more in it. The count of fresh starts isn't
// enough, since it goes if the browser's storage is cleared.
pub fn Guidebook.continues(self, earlier: Guidebook) -> Bool {
  claim if @edition() > earlier.edition() { not result }

  @edition() == earlier.edition() and earlier.entries.all(oddity => @has(oddity))
}

pub fn Guidebook.has(self, oddity: Oddity) -> Bool { @entries.has(oddity) }

pub fn Guidebook.is_full(self) -> Bool { Oddity.all.all(oddity => @has(oddity)) }

pub fn Guidebook.collect(edit self, oddity: Oddity) {
  // It gains that oddity, loses none, and gains no other.
  claim every other: Oddity { @has(other) == (other == oddity or old @has(other)) }

  // The same of the entries that are saved, in case `has` were wrong.
  claim every other: Oddity {
    @entries.has(other) == (other == oddity or old @entries.has(other))
  }

  // Collecting can't hide a fresh start, or look like one.
  claim @edition() == old @edition() and @continues(old self)

  if not @has(oddity) { @entries.push(oddity) }
}
