import system { FakeDisk }
import ./cutoffs { any_rank }

with Fs, Disk, FileInfo, FileControl = FakeDisk.new()

fn load_one_reading(value: batch.Value?) {
  var weeks = Map<Week, List<Row>>()
  weeks[0] = [Row { station: 0, value }]
  load("db", Batch { names: ["Ayr"], weeks })
}

fn make_store() {
  init("db", Settings { order: :lowest, cutoffs: [1, any_rank] })
  load_one_reading(5)
}

test "check finds stretches that don't match the readings, and reindex mends them" {
  make_store()
  lost: store.Key = each(:readings(0), :page(1, 0))
  store.change("db", (edit transaction) => transaction.remove(lost))
  expect check(store.open("db")) fails store.Problem.damaged(_)
  reindex("db", [1, any_rank])
  expect check(store.open("db")).stations == 1
}

test "withdrawing a week's last reading leaves no blocks for it" {
  make_store()
  load_one_reading(none)
  expect store.open("db").keys() == [:settings, :stations]
}
