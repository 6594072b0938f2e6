// A group's numbering and its limit.
import bytes { Bytes }
import ./names { Number }

pub type Group {
  pub readonly limit: Number,
  pub readonly last_number: Size = 0,      // the highest that was ever given out
  pub readonly active: List<Number> = [],  // the generations within the limit, oldest first
}
  claim @active.size <= @limit
  claim every at in 1..@active.size { @active[at - 1] < @active[at] }
  claim every number in @active { number <= @last_number }

// Whether the group has its limit of generations, and all of them are newer than this one.
pub spec fn Group.has_outgrown(self, number: Int) -> Bool {
  @active.size == @limit and every kept in @active { kept > number }
}

// Whether the group has the newest of some generations, up to its limit, and no others.
pub spec fn Group.keeps_newest(self, numbers: [Int]) -> Bool {
  (every kept in @active { numbers.has(kept) })
    and every number in numbers { @active.has(number) or @has_outgrown(number) }
}

pub Group is Bytes

pub fn Group.new(limit: Number) -> Group { Group { limit } }

// Returns the generation that is `count` places before the current one.
pub fn Group.back(self, count: Size) -> Number? {
  claim (result is none) == (count >= @active.size)
  claim if result is some(number) {
    @active.has(number) and @active.count(other => other > number) == count
  }

  @active.get(@active.size - 1 - count)
}

// Gives out a number. It isn't given out again, even if nothing is ever sealed under it.
pub fn Group.reserve(edit self) -> Number {
  claim result > old @last_number and result == @last_number

  @last_number += 1
  @last_number
}

// Gives out each number up to this one that hasn't been given out yet.
pub fn Group.reserve_up_to(edit self, number: Number) { @last_number = max(@last_number, number) }

// Adds a generation that was just sealed. Jobs may seal in another order than they reserved.
pub fn Group.activate(edit self, number: Number) {
  require number <= @last_number and not @active.has(number)
  claim @keeps_newest(old @active + [number])
  claim every other: Int {
    if (old self).has_outgrown(other) { @has_outgrown(other) }
  }

  claim @limit == old @limit and @last_number == old @last_number

  var numbers = @active + [number]
  numbers.sort()
  @active = copy numbers.last_items(@limit)
}

pub fn Group.set_limit(edit self, limit: Number) {
  claim @keeps_newest(old @active)
  claim @limit == limit and @last_number == old @last_number

  @active = copy @active.last_items(limit)
  @limit = limit
}
