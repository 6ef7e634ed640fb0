// Reranks weeks for one question, and remembers their leaders so that none is read or ranked twice.
import bitset { BitSet }
import ./calendar { Week }
import ./contents { Contents }
import ./cutoffs { Cutoff }
import ./database
import ./ranking { StationId }
import ./store { Snapshot }

pub type Reranker {
  pub readonly top: Cutoff,
  pub readonly done: BitSet = BitSet.new(),
  leaders: Map<Week, BitSet> = Map(),
}

pub fn Reranker.new(top: Cutoff) -> Reranker { Reranker { top } }

// Whether what it remembers is right for a store with these contents.
pub spec fn Reranker.agrees(self, contents: Contents) -> Bool {
  every week, leaders in @leaders {
    every station: StationId {
      leaders.has(station) == contents.is_inside(station, @top, week)
    }
  }
}

// The weeks that it has reranked, in the order that it did them.
pub fn Reranker.weeks(self) -> List<Week> { @leaders.keys() }

pub fn Reranker.is_inside(edit self, snapshot: Snapshot, station: StationId, week: Week) -> Bool {
  claim @top == old @top
  claim every contents: Contents {
    if succeeds and database.reads_agree(contents) and (old self).agrees(contents) {
      @agrees(contents) and result == contents.is_inside(station, @top, week)
    }
  }

  if not @done.has(week) {
    @leaders[week] = BitSet.of(database.read_ranking(snapshot, week).leaders(@top))
    @done.add(week)
  }

  @leaders[week].has(station)
}
