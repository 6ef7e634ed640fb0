// What a store's blocks hold, and the changes that can be made to them.
import bytes { Bytes }
import ./batch { Batch }
import ./calendar { Week }
import ./ranking { Ranking, Revision, StationId }
import ./settings { Settings }
import ./store
import ./store { Snapshot, Transaction }

// A station's id is its position here, so names are only ever added at the end.
data Stations { names: List<Text> }

Stations is Bytes { is_saved = true }

pub data AlreadyMade {}

pub fn read_settings(snapshot: Snapshot) -> Settings {
  snapshot.get<Settings>(:settings) else fail store.Problem.no_store
}

pub fn read_names(snapshot: Snapshot) -> List<Text> {
  stations = snapshot.get<Stations>(:stations) else return []
  stations.names
}

pub fn read_ranking(snapshot: Snapshot, week: Week) -> Ranking {
  snapshot.get<Ranking>(:readings(week)) else Ranking.new()
}

pub fn init(folder: Path, settings: Settings) {
  store.create(folder)
  store.change(folder, (edit transaction) => {
    if transaction.view.get<Settings>(:settings) is not none { fail AlreadyMade {} }
    transaction.put(:settings, settings)
  })
}

// Adds, replaces and withdraws readings, of any weeks.
pub fn load(folder: Path, batch: Batch) {
  store.change(folder, (edit transaction) => {
    settings = read_settings(transaction.view)
    ids = register(edit transaction, batch.names)
    for week in batch.weeks.keys().sorted() {
      revisions = batch.weeks[week].map(row => Revision {
        station: ids[row.station],
        score: row.value.map(value => settings.order.score(value)),
      })

      write_ranking(edit transaction, week, read_ranking(transaction.view, week).revised(revisions))
    }
  })
}

// Returns the id of each name, and adds those that are new.
fn register(edit transaction: Transaction, names: [Text]) -> List<StationId> {
  known = read_names(transaction.view)
  var ids = Map<Text, StationId>()
  for name in known + names {
    next_id = ids.size
    _ = ids.get_or_insert(name, next_id)
  }

  if ids.size > known.size { transaction.put(:stations, Stations { names: ids.keys() }) }
  names.map(name => ids[name])
}

fn write_ranking(edit transaction: Transaction, week: Week, ranking: Ranking) {
  if ranking.readings.is_empty() {
    transaction.remove(:readings(week))
  } else {
    transaction.put(:readings(week), ranking)
  }
}
