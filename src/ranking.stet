// One week's readings, and the ranks that follow from them.
import bytes { Bytes }

// A station's position in the store's list of names.
pub type StationId = Size

// A lower score ranks better.
pub data Reading { station: StationId, score: Int }

// A station's new score for a week. With none, its reading is withdrawn.
pub data Revision { station: StationId, score: Int? }

// The readings of one week, best first. A station with no reading isn't here, so it has no rank.
pub type Ranking { pub readonly readings: List<Reading> = [] }
  claim every at in 1..@readings.size { @readings[at - 1].score <= @readings[at].score }

pub Ranking is Bytes { is_saved = true }

pub fn Ranking.new() -> Ranking { Ranking {} }

// What a rank means: one more than the number of readings that are strictly better.
pub spec fn Ranking.rank_of(self, score: Int) -> Int {
  1 + @readings.count(other => other.score < score)
}

// Whether the station has a reading whose rank is `cutoff` or better.
pub spec fn Ranking.is_inside(self, station: Int, cutoff: Int) -> Bool {
  any reading in @readings {
    reading.station == station and @rank_of(reading.score) <= cutoff
  }
}

pub fn Ranking.rank(self, score: Int) -> Int {
  claim result == @rank_of(score)

  1 + @readings.partition_point(other => other.score < score)
}

// The stations whose rank is `cutoff` or better, best first. A tie can make them more than
// `cutoff`.
pub fn Ranking.leaders(self, cutoff: Int) -> List<StationId> {
  claim every station: StationId { result.has(station) == @is_inside(station, cutoff) }

  @readings[..@count_inside(cutoff)].map(reading => reading.station)
}

fn Ranking.count_inside(self, cutoff: Int) -> Size {
  claim result <= @readings.size
  claim every at, reading in @readings { (at < result) == (@rank_of(reading.score) <= cutoff) }

  if cutoff < 1 { return 0 }
  last_in = @readings.get(cutoff - 1) else return @readings.size

  // The readings inside the cutoff are those that are no worse than the one at its position.
  prove every reading in @readings {
    (@rank_of(reading.score) <= cutoff) == (reading.score <= last_in.score)
  }

  @readings.partition_point(reading => reading.score <= last_in.score)
}

// Applies the revisions in order, so a station's last one stands.
pub fn Ranking.revised(self, revisions: [Revision]) -> Ranking {
  var scores = Map.of(@readings, reading => (reading.station, reading.score))
  for revision in revisions {
    match revision.score {
      some(score) => scores[revision.station] = score
      none => _ = scores.swap_remove(revision.station)
    }
  }

  var readings = scores.map((station, score) => Reading { station, score })
  readings.sort_by_int(reading => reading.score)
  Ranking { readings }
}

// Stations with the same reading are in or out together, whatever the cutoff.
pub proof fn ties_share_a_rank(ranking: Ranking, a: Reading, b: Reading, cutoff: Int) {
  require ranking.readings.has(a), ranking.readings.has(b), a.score == b.score
  require ranking.readings.all(each_one => each_one.station != a.station or each_one == a)
  claim if ranking.leaders(cutoff).has(a.station) { ranking.leaders(cutoff).has(b.station) }
}

// A station with no reading isn't among the leaders, however few stations reported.
pub proof fn no_reading_no_rank(ranking: Ranking, station: StationId, cutoff: Int) {
  require ranking.readings.all(reading => reading.station != station)
  claim not ranking.leaders(cutoff).has(station)
}

// Widening the cutoff never drops a station, which is why two cutoffs bracket those between them.
pub proof fn cutoffs_nest(ranking: Ranking, station: StationId, narrow: Int, wide: Int) {
  require narrow <= wide
  claim if ranking.leaders(narrow).has(station) { ranking.leaders(wide).has(station) }
}
