// The index is cut into pages, so that a question reads only the pages of its period and a late
// reading rewrites only the pages of its week. A page has every station's stretches for one
// cutoff, over one span of weeks.
import bytes { Bytes }
import ./calendar { Period, Week, all_time }
import ./ranking { StationId }
import ./stretches { Stretches }

// Changing this changes what a stored page means.
const weeks_per_span = 64

// The number of a span of weeks.
pub type Span = Size

pub fn span_of(week: Week) -> Span { week / weeks_per_span }

// The last span is cut short by the end of the calendar.
pub fn period_of(span: Span) -> Period {
  first = span * weeks_per_span
  Period { first, last: min(first + weeks_per_span - 1, all_time.last) }
}

// A station that was never inside the cutoff during the span is left out.
pub type Page { pub readonly stations: Map<StationId, Stretches> = Map() }

pub Page is Bytes { is_saved = true }
pub Page is Equal

pub fn Page.new() -> Page { Page {} }

pub spec fn holds(stations: Map<StationId, Stretches>, station: StationId, week: Int) -> Bool {
  stations.get(station) is some(stretches) and stretches.holds(week)
}

pub spec fn Page.holds(self, station: StationId, week: Int) -> Bool {
  holds(@stations, station, week)
}

// Adds each station's stretches to those that it has from earlier pages.
pub fn Page.append_to(self, edit joined: Map<StationId, Stretches>) {
  claim every station: StationId, week: Int {
    holds(joined, station, week) == (holds(old joined, station, week) or @holds(station, week))
  }

  for station, stretches in @stations {
    invariant every who: StationId, week: Int {
      holds(joined, who, week)
        == (holds(old joined, who, week) or (@holds(who, week) and not _rest.has(who)))
    }

    joined.get_or_insert(station, Stretches.new()).append(stretches)
  }
}

// Makes `leaders` the stations that are inside the cutoff in `week`.
pub fn Page.repair(edit self, week: Week, leaders: Set<StationId>) {
  claim every station: StationId { @holds(station, week) == leaders.has(station) }
  claim every station: StationId, other: Int {
    other == week or @holds(station, other) == (old self).holds(station, other)
  }

  known = @stations.keys()
  for at, station in known {
    invariant every who: StationId {
      not @holds(who, week) or leaders.has(who) or known[at..].has(who)
    }

    if not leaders.has(station) { @remove(station, week) }
  }

  for station in leaders {
    invariant every who: StationId {
      if @holds(who, week) { leaders.has(who) } else { not leaders.has(who) or _rest.has(who) }
    }

    @add(station, week)
  }
}

fn Page.add(edit self, station: StationId, week: Week) {
  claim every who: StationId, other: Int {
    @holds(who, other) == ((old self).holds(who, other) or (who == station and other == week))
  }

  @stations.get_or_insert(station, Stretches.new()).add(week)
}

fn Page.remove(edit self, station: StationId, week: Week) {
  claim every who: StationId, other: Int {
    @holds(who, other) == ((old self).holds(who, other) and not (who == station and other == week))
  }

  edit stretches = @stations.get(station) else return
  stretches.remove(week)
  if stretches.is_empty() { _ = @stations.swap_remove(station) }
}
