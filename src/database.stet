// What a store's blocks hold, and the changes that can be made to them.
import bytes { Bytes }
import ./batch { Batch }
import ./calendar { Period, Week }
import ./contents { Contents }
import ./cutoffs { Cutoff }
import ./page
import ./page { Page, Span }
import ./ranking { Ranking, Revision, StationId }
import ./settings { Settings }
import ./store
import ./store { Snapshot, Transaction }
import ./stretches { Stretches }

// A station's id is its position here, so names are only ever added at the end.
data Stations { names: List<Text> }

Stations is Bytes { is_saved = true }

pub data AlreadyMade {}

pub fn read_settings(snapshot: Snapshot) -> Settings {
  snapshot.get<Settings>(:settings) else fail store.Problem.no_store
}

pub fn read_names(snapshot: Snapshot) -> List<Text> {
  stations = snapshot.get<Stations>(:stations) else return []
  stations.names
}

pub fn read_ranking(snapshot: Snapshot, week: Week) -> Ranking {
  snapshot.get<Ranking>(:readings(week)) else Ranking.new()
}

fn read_page(snapshot: Snapshot, cutoff: Cutoff, span: Span) -> Page {
  snapshot.get<Page>(:page(cutoff, span)) else Page.new()
}

// Whether every block that has been read so far is what a store with these contents would have.
// Nothing is assumed of a page whose cutoff isn't stored.
pub spec fn reads_agree(contents: Contents) -> Bool {
  (every read_settings(_) returned settings { settings == contents.settings })
    and (every read_names(_) returned names { names == contents.names })
    and (every read_ranking(_, week) returned ranking { ranking == contents.ranking(week) })
    and (every read_page(_, cutoff, span) returned stored {
      not contents.settings.cutoffs.has(cutoff) or contents.has_page(cutoff, span, stored)
    })
}

// Joins up each station's stretches from the pages that overlap `period`. They may run past its
// ends.
pub fn read_stretches(
  snapshot: Snapshot,
  cutoff: Cutoff,
  period: Period,
) -> Map<StationId, Stretches> {
  claim every contents: Contents {
    if succeeds and reads_agree(contents) and contents.settings.cutoffs.has(cutoff) {
      every station: StationId, week: Week {
        not period.has(week)
          or page.holds(result, station, week) == contents.is_inside(station, cutoff, week)
      }
    }
  }

  var joined = Map<StationId, Stretches>()
  for span in page.span_of(period.first)..page.span_of(period.last) + 1 {
    invariant every contents: Contents {
      if reads_agree(contents) and contents.settings.cutoffs.has(cutoff) {
        every station: StationId, week: Week {
          not period.has(week)
            or page.holds(joined, station, week)
              == (page.span_of(week) < span and contents.is_inside(station, cutoff, week))
        }
      }
    }

    read_page(snapshot, cutoff, span).append_to(edit joined)
  }

  joined
}

pub fn init(folder: Path, settings: Settings) {
  store.create(folder)
  store.change(folder, (edit transaction) => {
    if transaction.view.get<Settings>(:settings) is not none { fail AlreadyMade {} }
    transaction.put(:settings, settings)
  })
}

// Adds, replaces and withdraws readings, of any weeks, and repairs the stretches to match.
pub fn load(folder: Path, batch: Batch) {
  store.change(folder, (edit transaction) => {
    settings = read_settings(transaction.view)
    ids = register(edit transaction, batch.names)
    for weeks in batch.weeks.keys().sorted().chunks_by(page.span_of) {
      var repaired = Map<Cutoff, Page>()
      for week in weeks {
        revisions = batch.weeks[week].map(row => Revision {
          station: ids[row.station],
          score: row.value.map(value => settings.order.score(value)),
        })

        revise_week(edit transaction, edit repaired, settings.cutoffs, week, revisions)
      }

      span = page.span_of(weeks[0])
      for cutoff, changed in repaired { write_page(edit transaction, cutoff, span, changed) }
    }
  })
}

// `repaired` gathers the changed pages of the week's span, so that each is written only once.
fn revise_week(
  edit transaction: Transaction,
  edit repaired: Map<Cutoff, Page>,
  cutoffs: [Cutoff],
  week: Week,
  revisions: [Revision],
) {
  before = read_ranking(transaction.view, week)
  after = before.revised(revisions)
  write_ranking(edit transaction, week, after)
  for cutoff in cutoffs {
    leaders = Set.of(after.leaders(cutoff))
    if leaders == Set.of(before.leaders(cutoff)) { continue }  // Nobody entered or left.
    if not repaired.has(cutoff) {
      repaired[cutoff] = read_page(transaction.view, cutoff, page.span_of(week))
    }

    repaired[cutoff].repair(week, leaders)
  }
}

// Replaces all the stretches with those of `cutoffs`, worked out from the readings.
pub fn reindex(folder: Path, cutoffs: List<Cutoff>) {
  store.change(folder, (edit transaction) => {
    transaction.put(:settings, Settings { ..read_settings(transaction.view), cutoffs })
    for key in transaction.view.keys() {
      if key is :page(_, _) { transaction.remove(key) }
    }

    for span in used_spans(transaction.view) {
      for cutoff, fresh in fresh_pages(transaction.view, cutoffs, span) {
        write_page(edit transaction, cutoff, span, fresh)
      }
    }
  })
}

pub data Summary { settings: Settings, stations: Size, weeks: Size }

// Reads every block, and fails unless the stretches match ranking every week afresh.
pub fn check(snapshot: Snapshot) -> Summary {
  settings = read_settings(snapshot)
  for span in used_spans(snapshot) {
    for cutoff, fresh in fresh_pages(snapshot, settings.cutoffs, span) {
      if read_page(snapshot, cutoff, span) != fresh {
        fail store.Problem.damaged("stretches that don't match the readings")
      }
    }
  }

  weeks = snapshot.keys().count(key => key is :readings(_))
  Summary { settings, stations: read_names(snapshot).size, weeks }
}

// The spans that have readings or pages.
fn used_spans(snapshot: Snapshot) -> List<Span> {
  spans = snapshot.keys().filter_map(key => match key {
    :readings(week) => some(page.span_of(week))
    :page(_, span) => some(span)
    :settings | :stations => none
  })

  Set.of(spans).keys().sorted()
}

fn fresh_pages(snapshot: Snapshot, cutoffs: [Cutoff], span: Span) -> Map<Cutoff, Page> {
  var pages = Map.of(cutoffs, cutoff => (cutoff, Page.new()))
  period = page.period_of(span)
  for week in period.first..=period.last {
    ranking = read_ranking(snapshot, week)
    for cutoff in cutoffs { pages[cutoff].repair(week, Set.of(ranking.leaders(cutoff))) }
  }

  pages
}

// Returns the id of each name, and adds those that are new.
fn register(edit transaction: Transaction, names: [Text]) -> List<StationId> {
  known = read_names(transaction.view)
  var ids = Map<Text, StationId>()
  for name in known + names {
    next_id = ids.size
    _ = ids.get_or_insert(name, next_id)
  }

  if ids.size > known.size { transaction.put(:stations, Stations { names: ids.keys() }) }
  names.map(name => ids[name])
}

fn write_ranking(edit transaction: Transaction, week: Week, ranking: Ranking) {
  proved require ranking.has_no_repeats()

  if ranking.readings.is_empty() {
    transaction.remove(:readings(week))
  } else {
    transaction.put(:readings(week), ranking)
  }
}

fn write_page(edit transaction: Transaction, cutoff: Cutoff, span: Span, changed: Page) {
  if changed.stations.is_empty() {
    transaction.remove(:page(cutoff, span))
  } else {
    transaction.put(:page(cutoff, span), changed)
  }
}
