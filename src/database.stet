// What a store's blocks hold, and the changes that can be made to them.
part loading

import bytes { Bytes }
import ./batch { Batch, Row, rows_agree }
import ./calendar { Period, Week }
import ./contents { Contents }
import ./cutoffs { Cutoff }
import ./page
import ./page { Page, Span }
import ./ranking { Ranking, Revision, StationId }
import ./settings { Order, Settings }
import ./store
import ./store { Store, Transaction, View }
import ./stretches { Stretches }

// A station's id is its position here, so names are only ever added at the end.
data Stations { names: List<Text> }

Stations is Bytes { is_saved = true }

pub data AlreadyMade {}

pub fn read_settings(view: View) -> Settings {
  view.get<Settings>(:settings) else fail store.Problem.no_store
}

pub fn read_names(view: View) -> List<Text> {
  stations = view.get<Stations>(:stations) else return []
  stations.names
}

pub fn read_ranking(view: View, week: Week) -> Ranking {
  view.get<Ranking>(:readings(week)) else Ranking.new()
}

fn read_page(view: View, cutoff: Cutoff, span: Span) -> Page {
  view.get<Page>(:page(cutoff, span)) else Page.new()
}

// Whether every block that has been read so far is what a store with these contents would have.
// Nothing is assumed of a page whose cutoff isn't stored.
pub spec fn reads_agree(contents: Contents) -> Bool {
  (every read_settings(_) returned settings { settings == contents.settings })
    and (every read_names(_) returned names { names == contents.names })
    and rankings_agree(contents)
    and (every read_page(_, cutoff, span) returned stored {
      not contents.settings.cutoffs.has(cutoff) or contents.has_page(cutoff, span, stored)
    })
}

spec fn rankings_agree(contents: Contents) -> Bool {
  every read_ranking(_, week) returned ranking { ranking == contents.ranking(week) }
}

// Whether each page that has been written is right for `contents`.
spec fn written_pages_fit(contents: Contents) -> Bool {
  every write_page(_, cutoff, span, written) returned _ { contents.has_page(cutoff, span, written) }
}

// Joins up each station's stretches from the pages that overlap `period`. They may run past its
// ends.
pub fn read_stretches(view: View, cutoff: Cutoff, period: Period) -> Map<StationId, Stretches> {
  claim every contents: Contents {
    if succeeds and reads_agree(contents) and contents.settings.cutoffs.has(cutoff) {
      every station: StationId, week: Week {
        not period.has(week)
          or page.holds(result, station, week) == contents.is_inside(station, cutoff, week)
      }
    }
  }

  var joined = Map<StationId, Stretches>()
  for span in page.span_of(period.first)..page.span_of(period.last) + 1 {
    invariant every contents: Contents {
      if reads_agree(contents) and contents.settings.cutoffs.has(cutoff) {
        every station: StationId, week: Week {
          not period.has(week)
            or page.holds(joined, station, week)
              == (page.span_of(week) < span and contents.is_inside(station, cutoff, week))
        }
      }
    }

    read_page(view, cutoff, span).append_to(edit joined)
  }

  joined
}

pub fn init(target: Store, settings: Settings) {
  target.change((edit transaction) => {
    if transaction.view.get<Settings>(:settings) is not none { fail AlreadyMade {} }
    write_settings(edit transaction, settings)
  })
}

// Replaces all the stretches with those of `cutoffs`, worked out from the readings.
pub fn reindex(target: Store, cutoffs: List<Cutoff>) {
  target.change((edit transaction) => rebuild(edit transaction, cutoffs), replaces_pages: true)
}

fn rebuild(edit transaction: Transaction, cutoffs: List<Cutoff>) {
  // No reading or name is lost.
  claim before Transaction.remove(_, key) { key is :page(_, _) }
  claim never uses Transaction.put except [write_settings, write_page]

  // The cutoffs that questions will use are those that get pages, and the same values still lead.
  claim if succeeds { write_settings returned _ }
  claim before write_settings(_, saved) {
    saved.cutoffs == cutoffs and last read_settings returned had and saved.order == had.order
  }

  // Each span in use gets a page for each cutoff, which is right even if the old ones weren't.
  claim every contents: Contents {
    if succeeds and rankings_agree(contents) { written_pages_fit(contents) }
  }

  claim if succeeds {
    any used_spans(_) returned spans {
      every span in spans {
        every cutoff in cutoffs { write_page(cutoff: cutoff, span: span) returned _ }
      }
    }
  }

  write_settings(edit transaction, Settings { ..read_settings(transaction.view), cutoffs })
  for key in transaction.view.keys() {
    if key is :page(_, _) { transaction.remove(key) }
  }

  spans = used_spans(transaction.view)
  for at, span in spans {
    invariant every done in spans[..at] {
      every cutoff in cutoffs { write_page(cutoff: cutoff, span: done) returned _ }
    }

    write_pages(edit transaction, span, fresh_pages(transaction.view, cutoffs, span))
  }
}

pub data Summary { settings: Settings, stations: Size, weeks: Size }

// Whether each page that has been read is right for `contents`.
spec fn read_pages_fit(contents: Contents) -> Bool {
  every read_page(_, cutoff, span) returned stored { contents.has_page(cutoff, span, stored) }
}

// Reads every block, and fails unless the stretches match ranking every week afresh.
pub fn check(view: View) -> Summary {
  // It passes only if it has read each cutoff's page for each span in use, and they're all right.
  claim every contents: Contents {
    if succeeds and rankings_agree(contents) { read_pages_fit(contents) }
  }

  claim if succeeds {
    read_settings returned result.settings and any used_spans(_) returned spans {
      every span in spans {
        every cutoff in result.settings.cutoffs { read_page(cutoff: cutoff, span: span) returned _ }
      }
    }
  }

  settings = read_settings(view)
  spans = used_spans(view)
  for at, span in spans {
    invariant every done in spans[..at] {
      every cutoff in settings.cutoffs { read_page(cutoff: cutoff, span: done) returned _ }
    }

    check_span(view, settings.cutoffs, span)
  }

  weeks = view.keys().count(key => key is :readings(_))
  Summary { settings, stations: read_names(view).size, weeks }
}

fn check_span(view: View, cutoffs: [Cutoff], span: Span) {
  claim every contents: Contents {
    if succeeds and rankings_agree(contents) { read_pages_fit(contents) }
  }

  claim if succeeds {
    every cutoff in cutoffs { read_page(cutoff: cutoff, span: span) returned _ }
  }

  fresh = fresh_pages(view, cutoffs, span)
  for cutoff in cutoffs {
    invariant every contents: Contents {
      if rankings_agree(contents) { read_pages_fit(contents) }
    }

    if read_page(view, cutoff, span) != fresh[cutoff] {
      fail store.Problem.damaged("stretches that don't match the readings")
    }
  }
}

// The spans that have readings or pages.
fn used_spans(view: View) -> List<Span> {
  spans = view.keys().filter_map(key => match key {
    :readings(week) => some(page.span_of(week))
    :page(_, span) => some(span)
    :settings | :stations => none
  })

  Set.of(spans).keys().sorted()
}

fn fresh_pages(view: View, cutoffs: [Cutoff], span: Span) -> Map<Cutoff, Page> {
  claim if succeeds {
    every cutoff: Cutoff { result.has(cutoff) == cutoffs.has(cutoff) }
  }

  claim every contents: Contents {
    if succeeds and rankings_agree(contents) {
      every cutoff, fresh in result { contents.has_page(cutoff, span, fresh) }
    }
  }

  var pages = Map.of(cutoffs, cutoff => (cutoff, Page.new()))
  period = page.period_of(span)
  for week in period.first..period.last + 1 {
    invariant every cutoff: Cutoff { pages.has(cutoff) == cutoffs.has(cutoff) }
    invariant every contents: Contents {
      if rankings_agree(contents) {
        every cutoff, fresh in pages {
          every station: StationId, other: Week {
            fresh.holds(station, other)
              == (period.first <= other < week and contents.is_inside(station, cutoff, other))
          }
        }
      }
    }

    add_week(edit pages, week, read_ranking(view, week))
  }

  pages
}

// Gives the page of each cutoff its leaders for `week`.
fn add_week(edit pages: Map<Cutoff, Page>, week: Week, ranking: Ranking) {
  claim every cutoff: Cutoff { pages.has(cutoff) == (old pages).has(cutoff) }
  claim every cutoff, fresh in pages {
    every station: StationId, other: Week {
      fresh.holds(station, other)
        == if other == week {
          ranking.is_inside(station, cutoff)
        } else {
          (old pages)[cutoff].holds(station, other)
        }
    }
  }

  cutoffs = pages.keys()
  for at, cutoff in cutoffs {
    invariant every key: Cutoff { pages.has(key) == (old pages).has(key) }
    invariant every key, fresh in pages {
      every station: StationId, other: Week {
        fresh.holds(station, other)
          == if other == week and cutoffs[..at].has(key) {
            ranking.is_inside(station, key)
          } else {
            (old pages)[key].holds(station, other)
          }
      }
    }

    pages[cutoff].repair(week, Set.of(ranking.leaders(cutoff)))
  }
}

fn write_settings(edit transaction: Transaction, settings: Settings) {
  transaction.put(:settings, settings)
}

fn write_names(edit transaction: Transaction, take names: List<Text>) {
  transaction.put(:stations, Stations { names })
}

fn write_ranking(edit transaction: Transaction, week: Week, ranking: Ranking) {
  proved require ranking.has_no_repeats()

  if ranking.readings.is_empty() {
    transaction.remove(:readings(week))
  } else {
    transaction.put(:readings(week), ranking)
  }
}

fn write_pages(edit transaction: Transaction, span: Span, pages: Map<Cutoff, Page>) {
  claim before write_page(_, cutoff, at, written) {
    at == span and pages.has(cutoff) and identical(written, pages[cutoff])
  }

  claim every write_page(_, cutoff, at, written) returned _ {
    at == span and pages.has(cutoff) and identical(written, pages[cutoff])
  }

  claim if succeeds {
    every cutoff, _ in pages { write_page(cutoff: cutoff, span: span) returned _ }
  }

  for cutoff, changed in pages { write_page(edit transaction, cutoff, span, changed) }
}

fn write_page(edit transaction: Transaction, cutoff: Cutoff, span: Span, changed: Page) {
  if changed.stations.is_empty() {
    transaction.remove(:page(cutoff, span))
  } else {
    transaction.put(:page(cutoff, span), changed)
  }
}
