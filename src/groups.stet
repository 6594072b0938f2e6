// A group's numbering and its limit.
import bytes { Bytes }
import ./names { Number }

pub type Group {
  pub readonly limit: Number,
  pub readonly last_number: Size = 0,      // the highest that was ever given out
  pub readonly active: List<Number> = [],  // the generations within the limit, oldest first
}
  claim @active.size <= @limit

pub Group is Bytes

pub fn Group.new(limit: Number) -> Group { Group { limit } }

// Returns the generation that is `count` places before the current one.
pub fn Group.back(self, count: Size) -> Number? { @active.get(@active.size - 1 - count) }

// Gives out a number. It isn't given out again, even if nothing is ever sealed under it.
pub fn Group.reserve(edit self) -> Number {
  claim result > old @last_number and result == @last_number

  @last_number += 1
  @last_number
}

// Adds a generation that was just sealed. Jobs may seal in another order than they reserved.
pub fn Group.activate(edit self, number: Number) {
  var numbers = @active + [number]
  numbers.sort()
  @active = copy numbers.last_items(@limit)
}

pub fn Group.set_limit(edit self, limit: Number) {
  @active = copy @active.last_items(limit)
  @limit = limit
}
