import file_details
import io
import system { FakeDisk }
import ./cutoffs { any_rank }
import ./values { Value }

with Fs, Disk, FileInfo, FileControl = FakeDisk.new()

fn load_one_reading(value: Value?, week: Week = 0) {
  var weeks = Map<Week, List<Row>>()
  weeks[week] = [Row { station: 0, value }]
  load(store.open_to_change("db"), Batch.new(["Ayr"], weeks))
}

fn make_store() {
  init(store.create("db"), Settings { order: :lowest, cutoffs: [1, any_rank] })
  load_one_reading(5)
}

test "check finds stretches that don't match the readings, and reindex mends them" {
  make_store()
  load_one_reading(7, week: 200)
  lost: store.Key = each(:readings(0), :page(1, 0), :readings(200), :page(any_rank, 3))
  store.open_to_change("db").change((edit transaction) => transaction.remove(lost))
  expect check(store.open_to_read("db")) fails store.Problem.damaged(_)
  reindex(store.open_to_change("db"), [1, any_rank])
  expect check(store.open_to_read("db")).stations == 1
}

test "withdrawing a week's last reading leaves no blocks for it" {
  make_store()
  load_one_reading(none)
  expect store.open_to_read("db").keys() == [:settings, :stations]
}

test "reindex leaves no pages of a cutoff that it drops, in any span" {
  make_store()
  load_one_reading(7, week: 200)
  reindex(store.open_to_change("db"), [2, any_rank])
  pages = store.open_to_read("db").keys().filter(key => key is :page(_, _))
  expect Set.of(pages)
    == Set.of([store.Key.page(2, 0), :page(any_rank, 0), :page(2, 3), :page(any_rank, 3)])
}

type Damage = flipped | cut_short | zeroed_to_the_end

fn Damage.done_to(self, whole: [u8], at: Size) -> List<u8> {
  match self {
    :flipped => concat([whole[..at], [whole[at] ^ 1], whole[at + 1..]])
    :cut_short => copy whole[..at]
    :zeroed_to_the_end => concat([whole[..at], List.filled(whole.size - at, u8(0))])
  }
}

// Whether all that the stretches are worked out from can still be read.
fn has_its_readings(weeks: [Week]) -> Bool {
  view = store.open_to_read("db")
  {
    _ = read_settings(view)
    _ = read_names(view)
    for week in weeks { _ = read_ranking(view, week) }
  } catch store.Problem(:damaged(_)) {
    return false
  }

  true
}

fn reindex_and_check() -> Summary {
  reindex(store.open_to_change("db"), [1, any_rank])
  check(store.open_to_read("db"))
}

test "whatever the damage, reindex mends the store exactly when only stretches were lost" {
  (damage, has_backup) = (each(Damage.all), each(false, true))
  make_store()
  load_one_reading(7, week: 200)
  sound = check(store.open_to_read("db"))
  (manifest, blocks) = (io.read("db/manifest"), io.read("db/blocks.0"))
  for at in 0..blocks.size {
    io.save("db/manifest", manifest)
    io.save("db/blocks.0", damage.done_to(blocks, at))
    if has_backup { file_details.make_hard_link("db/blocks.0", "./backup.{at}") }
    if has_its_readings([0, 200]) {
      expect reindex_and_check() == sound
    } else {
      expect reindex_and_check() fails store.Problem.damaged(_)
    }
  }
}
