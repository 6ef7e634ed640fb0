// Reranks weeks for one question, and remembers their leaders so that none is read or ranked twice.
import bitset { BitSet }
import ./calendar { Week }
import ./contents { Contents }
import ./cutoffs { Cutoff }
import ./database
import ./ranking { StationId }
import ./store { View }

pub type Reranker {
  pub readonly top: Cutoff,
  pub readonly done: BitSet = BitSet.new(),
  leaders: Map<Week, BitSet> = Map(),
}
  claim every week: Week { @done.has(week) == @leaders.has(week) }

pub fn Reranker.new(top: Cutoff) -> Reranker { Reranker { top } }

// Whether what it remembers is right for a store with these contents.
pub spec fn Reranker.agrees(self, contents: Contents) -> Bool {
  every week, leaders in @leaders {
    every station: StationId {
      leaders.has(station) == contents.is_inside(station, @top, week)
    }
  }
}

// The weeks that it has reranked, in the order that it did them.
pub fn Reranker.weeks(self) -> List<Week> { @leaders.keys() }

// Whether the calls so far have only added to what `earlier` knew: it keeps those weeks, and has
// one more for each ranking that was read.
pub spec fn Reranker.accounts_for_reads(self, earlier: Reranker) -> Bool {
  @top == earlier.top
    and @leaders.size == earlier.leaders.size + database.read_ranking.calls.size
    and (every week: Week { not earlier.done.has(week) or @done.has(week) })
    and (every database.read_ranking(_, week) returned _ { @done.has(week) })
}

// Whether the station is inside the cutoff, or none if the week hasn't been reranked.
pub fn Reranker.recall(self, station: StationId, week: Week) -> Bool? {
  claim (result is none) == not @done.has(week)
  claim every contents: Contents {
    if @agrees(contents) and result is some(found) {
      found == contents.is_inside(station, @top, week)
    }
  }

  (try @leaders.get(week)).has(station)
}

pub fn Reranker.is_inside(edit self, view: View, station: StationId, week: Week) -> Bool {
  claim if succeeds { @accounts_for_reads(old self) }
  claim every contents: Contents {
    if succeeds and database.reads_agree(contents) and (old self).agrees(contents) {
      @agrees(contents) and result == contents.is_inside(station, @top, week)
    }
  }

  if not @done.has(week) {
    @leaders[week] = BitSet.of(database.read_ranking(view, week).leaders(@top))
    @done.add(week)
  }

  @leaders[week].has(station)
}
