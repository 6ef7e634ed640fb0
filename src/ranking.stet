// One week's readings, and the ranks that follow from them.
import bytes { Bytes }

// A station's position in the store's list of names.
pub type StationId = Size

// A lower score ranks better.
pub data Reading { station: StationId, score: Int }

// A station's new score for a week. With none, its reading is withdrawn.
pub data Revision { station: StationId, score: Int? }

// The readings of one week, best first. A station with no reading isn't here, so it has no rank.
pub type Ranking { pub readonly readings: List<Reading> = [] }
  claim every at in 1..@readings.size { @readings[at - 1].score <= @readings[at].score }

pub Ranking is Bytes { is_saved = true }

pub fn Ranking.new() -> Ranking { Ranking {} }

// What a rank means: one more than the number of readings that are strictly better.
pub spec fn Ranking.rank_of(self, score: Int) -> Int {
  1 + @readings.count(other => other.score < score)
}

// Whether the station has a reading whose rank is `cutoff` or better.
pub spec fn Ranking.is_inside(self, station: Int, cutoff: Int) -> Bool {
  any reading in @readings {
    reading.station == station and @rank_of(reading.score) <= cutoff
  }
}

// No station has two readings. It isn't a claim on the type, which every read of a block would
// test.
pub spec fn Ranking.has_no_repeats(self) -> Bool {
  @readings.all_distinct(reading => reading.station)
}

pub spec fn Ranking.score_of(self, station: Int) -> Int? {
  @readings.first_where(reading => reading.station == station)?.score
}

// A station's last revision stands. With none, it keeps the score that it `had`.
pub spec fn score_after(had: Int?, station: Int, revisions: [Revision]) -> Int? {
  match revisions.last_where(revision => revision.station == station) {
    some(last) => last.score
    none => had
  }
}

// Whether this has just the readings that `revisions` leave of those in `earlier`.
pub spec fn Ranking.follows(self, earlier: Ranking, revisions: [Revision]) -> Bool {
  every station: StationId {
    @score_of(station) == score_after(earlier.score_of(station), station, revisions)
  }
}

pub fn Ranking.rank(self, score: Int) -> Int {
  claim result == @rank_of(score)

  1 + @readings.partition_point(other => other.score < score)
}

// The stations whose rank is `cutoff` or better, best first. A tie can make them more than
// `cutoff`.
pub fn Ranking.leaders(self, cutoff: Int) -> List<StationId> {
  claim every station: StationId { result.has(station) == @is_inside(station, cutoff) }

  @readings[..@count_inside(cutoff)].map(reading => reading.station)
}

fn Ranking.count_inside(self, cutoff: Int) -> Size {
  claim result <= @readings.size
  claim every at, reading in @readings { (at < result) == (@rank_of(reading.score) <= cutoff) }

  if cutoff < 1 { return 0 }
  last_in = @readings.get(cutoff - 1) else return @readings.size

  // The readings inside the cutoff are those that are no worse than the one at its position.
  prove every reading in @readings {
    (@rank_of(reading.score) <= cutoff) == (reading.score <= last_in.score)
  }

  @readings.partition_point(reading => reading.score <= last_in.score)
}

// Applies the revisions in order, so a station's last one stands.
pub fn Ranking.revised(self, revisions: [Revision]) -> Ranking {
  claim result.has_no_repeats()
  claim if @has_no_repeats() { result.follows(self, revisions) }

  var scores = Map.of(@readings, reading => (reading.station, reading.score))
  for at, revision in revisions {
    invariant if @has_no_repeats() {
      every station: StationId {
        scores.get(station) == score_after(@score_of(station), station, revisions[..at])
      }
    }

    match revision.score {
      some(score) => scores[revision.station] = score
      none => _ = scores.swap_remove(revision.station)
    }
  }

  var readings = scores.map((station, score) => Reading { station, score })
  readings.sort_by_int(reading => reading.score)
  Ranking { readings }
}

// Stations with the same reading are in or out together, whatever the cutoff.
pub proof fn ties_share_a_rank(ranking: Ranking, a: Reading, b: Reading, cutoff: Int) {
  require ranking.readings.has(a), ranking.readings.has(b), a.score == b.score
  require ranking.has_no_repeats()
  claim if ranking.leaders(cutoff).has(a.station) { ranking.leaders(cutoff).has(b.station) }
}

// A station with no reading isn't among the leaders, however few stations reported.
pub proof fn no_reading_no_rank(ranking: Ranking, station: StationId, cutoff: Int) {
  require ranking.readings.all(reading => reading.station != station)
  claim not ranking.leaders(cutoff).has(station)
}

// Widening the cutoff never drops a station, which is why two cutoffs bracket those between them.
pub proof fn cutoffs_nest(ranking: Ranking, station: StationId, narrow: Int, wide: Int) {
  require narrow <= wide
  claim if ranking.leaders(narrow).has(station) { ranking.leaders(wide).has(station) }
}

// Ranks depend on the scores alone, and not on when or in what order the readings came.
pub proof fn only_scores_matter(late: Ranking, on_time: Ranking, station: StationId, cutoff: Int) {
  require late.has_no_repeats(), on_time.has_no_repeats()
  require every who: StationId { late.score_of(who) == on_time.score_of(who) }
  claim late.is_inside(station, cutoff) == on_time.is_inside(station, cutoff)

  if late.score_of(station) is some(score) {
    ranks_no_worse(late, on_time, score)
    ranks_no_worse(on_time, late, score)
  }
}

proof fn ranks_no_worse(a: Ranking, b: Ranking, score: Int) {
  require a.has_no_repeats()
  require every who: StationId { a.score_of(who) == b.score_of(who) }
  claim a.rank_of(score) <= b.rank_of(score)

  prove every reading in a.readings { b.readings.has(reading) }

  pigeonhole(
    a.readings.filter(reading => reading.score < score),
    reading => reading,
    b.readings.filter(reading => reading.score < score),
  )
}
