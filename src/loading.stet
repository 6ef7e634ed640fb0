// The path of a reading, from its row in a batch to the blocks that it changes.
part of database

// Adds, replaces and withdraws readings, of any weeks, and repairs the stretches to match.
pub fn load(target: Store, batch: Batch) {
  target.change((edit transaction) => apply(edit transaction, batch))
}

// Whether `after` has the rankings that have been written so far.
spec fn writes_agree(after: Contents) -> Bool {
  every write_ranking(_, week, ranking) returned _ { ranking == after.ranking(week) }
}

// Whether the week's page has been written for each cutoff that a station entered or left.
spec fn is_repaired(before: Contents, after: Contents, week: Week) -> Bool {
  every cutoff in before.settings.cutoffs {
    write_page(cutoff: cutoff, span: page.span_of(week)) returned _ or every station: StationId {
      after.is_inside(station, cutoff, week) == before.is_inside(station, cutoff, week)
    }
  }
}

// Whether `revised` has the readings that `rows` leave of those in `earlier`. Every row sets or
// withdraws its station's reading, so none is dropped, and a station with no row is left alone.
spec fn takes_rows(
  revised: Ranking,
  earlier: Ranking,
  rows: [Row],
  ids: [StationId],
  order: Order,
) -> Bool {
  every station: StationId {
    if rows.any(row => ids.get(row.station) == station) {
      every row in rows {
        ids.get(row.station) != station
          or revised.score_of(station) == row.value.map(value => order.score(value))
      }
    } else {
      revised.score_of(station) == earlier.score_of(station)
    }
  }
}

// Whether each ranking that has been written is the one in `before`, with the batch's rows.
spec fn written_rankings_fit(before: Contents, batch: Batch, ids: [StationId]) -> Bool {
  every write_ranking(_, week, written) returned _ {
    not before.ranking(week).has_no_repeats()
      or takes_rows(
        written,
        before.ranking(week),
        batch.weeks.get(week) else [],
        ids,
        before.settings.order,
      )
  }
}

fn apply(edit transaction: Transaction, batch: Batch) {
  claim never uses Transaction.put except [write_names, write_ranking, write_page]
  claim never uses Transaction.remove except [write_ranking, write_page]

  // Each row goes to the station that it names.
  claim register.calls.size <= 1
  claim every before: Contents {
    if succeeds and reads_agree(before) {
      any register(_, names) returned ids {
        names == batch.names and written_rankings_fit(before, batch, ids)
      }
    }
  }

  // The rankings that are written are those of the batch's weeks.
  claim before write_ranking(_, week, _) { batch.weeks.has(week) }
  claim if succeeds {
    every week, _ in batch.weeks { write_ranking(week: week) returned _ }
  }

  // If the stretches were right for the old rankings, they're right for the new ones.
  claim every before: Contents, after: Contents {
    if succeeds and reads_agree(before) and writes_agree(after) and every week: Week {
      batch.weeks.has(week) or after.ranking(week) == before.ranking(week)
    } {
      written_pages_fit(after) and every week: Week { is_repaired(before, after, week) }
    }
  }

  // No block is used again once it's written, so `before` and `after` can always be found.
  claim before read_ranking(_, week) { write_ranking(week: week) never returned _ }
  claim before write_ranking(_, week, _) { write_ranking(week: week) never returned _ }
  claim before read_page(_, _, span) { write_page(span: span) never returned _ }

  settings = read_settings(transaction.view)
  ids = register(edit transaction, batch.names)
  spans = weeks_by_span(batch)
  for span, weeks in spans {
    invariant every write_ranking(_, week, _) returned _ { not _rest.has(page.span_of(week)) }
    invariant every write_page(_, _, written, _) returned _ { not _rest.has(written) }
    invariant every before: Contents {
      if reads_agree(before) { written_rankings_fit(before, batch, ids) }
    }

    invariant every week, _ in batch.weeks {
      _rest.has(page.span_of(week)) or write_ranking(week: week) returned _
    }

    invariant every before: Contents, after: Contents {
      if reads_agree(before) and writes_agree(after) and every week: Week {
        batch.weeks.has(week) or after.ranking(week) == before.ranking(week)
      } {
        before.settings == settings and written_pages_fit(after) and every week: Week {
          _rest.has(page.span_of(week)) or is_repaired(before, after, week)
        }
      }
    }

    revise_span(edit transaction, settings, batch, ids, span, weeks)
  }
}

fn weeks_by_span(batch: Batch) -> Map<Span, List<Week>> {
  claim every week, _ in batch.weeks { result.has(page.span_of(week)) }
  claim every span, weeks in result {
    weeks.all_distinct(week => week) and every week: Week {
      weeks.has(week) == (batch.weeks.has(week) and page.span_of(week) == span)
    }
  }

  in_order = batch.weeks.keys().sorted()
  prove in_order.all_distinct(week => week)
  prove every week: Week { in_order.has(week) == batch.weeks.has(week) }
  in_order.group_by(week => page.span_of(week))
}

// Revises some weeks of one span. Its changed pages are gathered, so that each is written only
// once.
fn revise_span(
  edit transaction: Transaction,
  settings: Settings,
  batch: Batch,
  ids: [StationId],
  span: Span,
  weeks: [Week],
) {
  proved require weeks.all_distinct(week => week), weeks.all(week => page.span_of(week) == span)
  proved require ids.all_distinct(id => id)
  claim before read_ranking(_, week) {
    weeks.has(week) and write_ranking(week: week) never returned _
  }

  claim before write_ranking(_, week, _) {
    weeks.has(week) and write_ranking(week: week) never returned _
  }

  claim before read_page(_, _, read) { read == span and write_page never returned _ }
  claim before write_page(_, _, written, _) { written == span }
  claim every write_ranking(_, week, _) returned _ { page.span_of(week) == span }
  claim every write_page(_, _, written, _) returned _ { written == span }
  claim if succeeds {
    every week in weeks { write_ranking(week: week) returned _ }
  }

  claim every before: Contents {
    if succeeds and reads_agree(before) and before.settings == settings {
      written_rankings_fit(before, batch, ids)
    }
  }

  claim every before: Contents, after: Contents {
    if succeeds
        and reads_agree(before)
        and writes_agree(after)
        and before.settings == settings
        and every week: Week {
          page.span_of(week) != span
            or weeks.has(week)
            or after.ranking(week) == before.ranking(week)
        } {
      written_pages_fit(after) and every week: Week {
        page.span_of(week) != span or is_repaired(before, after, week)
      }
    }
  }

  var repaired = Map<Cutoff, Page>()
  for at, week in weeks {
    invariant every write_ranking(_, written, _) returned _ { weeks[..at].has(written) }
    invariant every done in weeks[..at] { write_ranking(week: done) returned _ }
    invariant every before: Contents {
      if reads_agree(before) and before.settings == settings {
        written_rankings_fit(before, batch, ids)
      }
    }

    invariant every cutoff, _ in repaired { settings.cutoffs.has(cutoff) }
    invariant every before: Contents, after: Contents {
      if reads_agree(before) and writes_agree(after) and before.settings == settings {
        every cutoff in settings.cutoffs {
          every station: StationId, other: Week {
            index_holds(repaired, before, span, station, cutoff, other)
              == (page.span_of(other) == span
                and if weeks[..at].has(other) {
                  after.is_inside(station, cutoff, other)
                } else {
                  before.is_inside(station, cutoff, other)
                })
          }
        }
      }
    }

    earlier = read_ranking(transaction.view, week)
    revised = with_rows(earlier, batch.weeks[week], ids, settings.order)
    write_ranking(edit transaction, week, revised)
    repair_pages(transaction.view, edit repaired, settings.cutoffs, week, earlier, revised)
  }

  prove every before: Contents, after: Contents {
    if reads_agree(before)
        and writes_agree(after)
        and before.settings == settings
        and every week: Week {
          page.span_of(week) != span
            or weeks.has(week)
            or after.ranking(week) == before.ranking(week)
        } {
      every cutoff, changed in repaired { after.has_page(cutoff, span, changed) }
    }
  }

  write_pages(edit transaction, span, repaired)
}

fn with_rows(earlier: Ranking, rows: [Row], ids: [StationId], order: Order) -> Ranking {
  proved require rows_agree(rows), ids.all_distinct(id => id)
  claim result.has_no_repeats()
  claim if earlier.has_no_repeats() { takes_rows(result, earlier, rows, ids, order) }

  revisions = rows.map(row => Revision {
    station: ids[row.station],
    score: row.value.map(value => order.score(value)),
  })

  earlier.revised(revisions)
}

// What the span's pages would say, if those in `repaired` replaced the stored ones.
spec fn index_holds(
  repaired: Map<Cutoff, Page>,
  stored: Contents,
  span: Span,
  station: StationId,
  cutoff: Cutoff,
  week: Week,
) -> Bool {
  match repaired.get(cutoff) {
    some(changed) => changed.holds(station, week)
    none => page.span_of(week) == span and stored.is_inside(station, cutoff, week)
  }
}

// Repairs the week's page for each cutoff whose leaders differ between its two rankings.
fn repair_pages(
  view: View,
  edit repaired: Map<Cutoff, Page>,
  cutoffs: [Cutoff],
  week: Week,
  earlier: Ranking,
  revised: Ranking,
) {
  spec span = page.span_of(week)
  claim before read_page(_, _, read) { read == span }
  claim every cutoff, _ in repaired { (old repaired).has(cutoff) or cutoffs.has(cutoff) }
  claim every stored: Contents {
    if succeeds
        and reads_agree(stored)
        and stored.settings.cutoffs == cutoffs
        and every cutoff in cutoffs {
          every station: StationId {
            index_holds(old repaired, stored, span, station, cutoff, week)
              == earlier.is_inside(station, cutoff)
          }
        } {
      every cutoff in cutoffs {
        every station: StationId, other: Week {
          index_holds(repaired, stored, span, station, cutoff, other)
            == if other == week {
              revised.is_inside(station, cutoff)
            } else {
              index_holds(old repaired, stored, span, station, cutoff, other)
            }
        }
      }
    }
  }

  for at, cutoff in cutoffs {
    invariant every key, _ in repaired { (old repaired).has(key) or cutoffs.has(key) }
    invariant every stored: Contents {
      if reads_agree(stored) and stored.settings.cutoffs == cutoffs and every key in cutoffs {
        every station: StationId {
          index_holds(old repaired, stored, span, station, key, week)
            == earlier.is_inside(station, key)
        }
      } {
        every key in cutoffs {
          every station: StationId, other: Week {
            index_holds(repaired, stored, span, station, key, other)
              == if other == week and cutoffs[..at].has(key) {
                revised.is_inside(station, key)
              } else {
                index_holds(old repaired, stored, span, station, key, other)
              }
          }
        }
      }
    }

    leaders = Set.of(revised.leaders(cutoff))
    if leaders == Set.of(earlier.leaders(cutoff)) { continue }  // Nobody entered or left.
    if not repaired.has(cutoff) {
      repaired[cutoff] = read_page(view, cutoff, page.span_of(week))
    }

    repaired[cutoff].repair(week, leaders)
  }
}

// Returns the id of each name, and adds those that are new.
fn register(edit transaction: Transaction, names: [Text]) -> List<StationId> {
  // Known stations keep their ids, no name gets two, and the list that's left has each of `names`
  // at its id.
  claim write_names.calls.size <= 1
  claim if succeeds and names.all_distinct(name => name) { result.all_distinct(id => id) }
  claim every before: Contents {
    if succeeds and reads_agree(before) and before.names.all_distinct(name => name) {
      (write_names returned _ or lists_ids(before.names, names, result))
        and every write_names(_, all) returned _ {
          before.names.is_prefix_of(all)
            and all.all_distinct(name => name)
            and lists_ids(all, names, result)
        }
    }
  }

  known = read_names(transaction.view)
  var ids = Map<Text, StationId>()
  both = known + names
  for at, name in both {
    invariant every i, entry in ids.entry_list() { entry.value == i }
    invariant if known.all_distinct(it => it) {
      (at > known.size or ids.size == at) and known[..min(at, known.size)].is_prefix_of(ids.keys())
    }

    next_id = ids.size
    _ = ids.get_or_insert(name, next_id)
  }

  if ids.size > known.size { write_names(edit transaction, ids.keys()) }
  names.map(name => ids[name])
}

// Whether `all` has each of `names` at the position that `ids` gives it.
spec fn lists_ids(all: [Text], names: [Text], ids: [StationId]) -> Bool {
  ids.size == names.size and every at, id in ids { all.get(id) == names[at] }
}
