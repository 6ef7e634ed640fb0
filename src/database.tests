import system { FakeDisk }
import ./cutoffs { any_rank }

with Fs, Disk, FileInfo, FileControl = FakeDisk.new()

fn load_one_reading(value: batch.Value?, week: Week = 0) {
  var weeks = Map<Week, List<Row>>()
  weeks[week] = [Row { station: 0, value }]
  load("db", Batch { names: ["Ayr"], weeks })
}

fn make_store() {
  init("db", Settings { order: :lowest, cutoffs: [1, any_rank] })
  load_one_reading(5)
}

test "check finds stretches that don't match the readings, and reindex mends them" {
  make_store()
  load_one_reading(7, week: 200)
  lost: store.Key = each(:readings(0), :page(1, 0), :readings(200), :page(any_rank, 3))
  store.change("db", (edit transaction) => transaction.remove(lost))
  expect check(store.open("db")) fails store.Problem.damaged(_)
  reindex("db", [1, any_rank])
  expect check(store.open("db")).stations == 1
}

test "withdrawing a week's last reading leaves no blocks for it" {
  make_store()
  load_one_reading(none)
  expect store.open("db").keys() == [:settings, :stations]
}

test "reindex leaves no pages of a cutoff that it drops, in any span" {
  make_store()
  load_one_reading(7, week: 200)
  reindex("db", [2, any_rank])
  pages = store.open("db").keys().filter(key => key is :page(_, _))
  expect Set.of(pages)
    == Set.of([store.Key.page(2, 0), :page(any_rank, 0), :page(2, 3), :page(any_rank, 3)])
}
