// The rank cutoffs whose stretches are stored.

pub type Cutoff = Int where it >= 1

// Every reading is inside this cutoff, so its stretches are the weeks in which a station reported.
// It's always stored, so that any question has a cutoff above it.
pub const any_rank: Cutoff = Int.max_value()

pub fn name(cutoff: Cutoff) -> Text {
  if cutoff == any_rank { "any" } else { "{cutoff}" }
}

// The cutoffs that the user chose, in any order.
pub data Cutoffs { chosen: List<Cutoff> }

pub Cutoffs is Shown {
  fn text(self) -> Text { @chosen.map(cutoff => "{cutoff}").join(",") }
}

pub Cutoffs is FromText {
  misfit = "must be ranks from 1 up, such as 5,10,20"

  fn read(text: Str) -> Cutoffs? {
    var chosen = List<Cutoff>()
    for part in text.split(',') { chosen.push(try Cutoff.of(try part.to_int())) }
    Cutoffs { chosen }
  }
}

// The cutoffs to store, narrowest first.
pub fn Cutoffs.stored(self) -> List<Cutoff> {
  var all = @chosen + [any_rank]
  all.sort()
  all.dedup()
  all
}

// The nearest stored cutoffs at or below `top`, if there's one, and at or above it.
pub fn nearest(stored: [Cutoff], top: Cutoff) -> (Cutoff?, Cutoff) {
  require stored.has(any_rank)
  claim stored.has(result.1) and top <= result.1
  claim if result.0 is some(inner) { stored.has(inner) and inner <= top }
  claim every cutoff in stored {
    (cutoff < top or result.1 <= cutoff)
      and (cutoff > top or (result.0 is some(inner) and cutoff <= inner))
  }

  var inner: Cutoff? = none, outer = any_rank
  for cutoff in stored {
    if cutoff <= top and (inner else 0) < cutoff { inner = cutoff }
    if top <= cutoff < outer { outer = cutoff }
  }

  (inner, outer)
}

test "cutoffs are sorted, and end with the one that every reading is inside" {
  expect Cutoffs.read("20,5,20")?.stored() == [5, 20, any_rank]
  expect Cutoffs.read(each("", "0", "5,", "5,-1", "5 10")) is none
}
