// What's chosen when a store is made.
import bytes { Bytes }
import ./cutoffs { Cutoff }
import ./values { Value }

// Which values lead. For the driest stations, it's the lowest.
pub type Order = lowest | highest

// `cutoffs` are those that have pages of stretches, narrowest first.
pub data Settings { order: Order, cutoffs: List<Cutoff> }

pub Settings is Bytes { is_saved = true }

// Turns a value into a score, of which the lower always ranks better.
pub fn Order.score(self, value: Value) -> Int { @reflect(value.units) }

pub fn Order.value(self, score: Int) -> Value {
  claim @score(result) == score

  Value.units(@reflect(score))
}

// Unlike negation, subtracting from -1 can't overflow.
fn Order.reflect(self, number: Int) -> Int {
  match self {
    :lowest => number
    :highest => -1 - number
  }
}

pub proof fn scores_follow_values(a: Value, b: Value) {
  claim (Order.lowest.score(a) < Order.lowest.score(b)) == (a < b)
  claim (Order.highest.score(a) < Order.highest.score(b)) == (a > b)
}
