// The command line of neartop.
import cli
import io
import system
import ./batch
import ./calendar { WeekName }
import ./cutoffs { Cutoffs }
import ./database
import ./report
import ./settings { Order, Settings }
import ./store

// Finds the stations that ranked among the leaders for most of a period.
data Options { command: Command }

type Command =
  | init(store: cli.File, Init)                // make a store in a folder
  | load(store: cli.File, file: cli.File?)     // add readings from CSV with station, week and value
  | rank(store: cli.File, week: WeekName)      // print one week's ranking
  | stretches(store: cli.File, station: Text)  // print a station's stored stretches

data Init {
  cutoffs: Cutoffs = Cutoffs { chosen: [5, 10, 20, 50, 100] },  // the ranks to store stretches for
  leaders: Order = :lowest,                                     // which values rank first
}

Options is cli.Cli { command as "COMMAND" }
Init is cli.Cli { leaders as "--leaders" }

const refused: u8 = 1
const file_trouble: u8 = 3

fn run(command: Command) {
  match command {
    :init(folder, init) =>
      database.init(folder.path(), Settings { order: init.leaders, cutoffs: init.cutoffs.stored() })
    :load(folder, file) => database.load(folder.path(), read_batch(file))
    :rank(folder, name) => io.write_stdout(report.ranks(store.open(folder.path()), name.week))
    :stretches(folder, name) => io.write_stdout(report.stretches(store.open(folder.path()), name))
  }
}

// Reads standard input if there's no file.
fn read_batch(file: cli.File?) -> batch.Batch {
  var input = io.reader_or_stdin(file?.path()), parser = batch.Parser.new()
  while input.read_until('\n') is some(line) { parser.add_line(concat([line, "\n"])) }
  parser.finish()
}

fn main() -> u8 {
  options = cli.read<Options>("neartop") catch e { return cli.report(e) }
  run(options.command) catch e {
    return match e {
      batch.BadInput(bad) => complain(refused, "line {bad.line}: {bad.message}")
      database.AlreadyMade(_) => complain(refused, "that folder has a store already")
      report.UnknownStation(unknown) => complain(refused, "there's no station \"{unknown.name}\"")
      store.Problem(:no_store) => complain(refused, "that folder has no store; make one with init")
      store.Problem(:damaged(what)) => complain(file_trouble, "the store is damaged, in {what}")
      io.Error(error) => complain(file_trouble, "{error}")
    }
  }

  0
}

fn complain(exit_code: u8, message: Str) -> u8 {
  io.report(exit_code, "neartop: {system.unquoted_line(message)}")
}
