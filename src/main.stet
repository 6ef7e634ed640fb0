// The command line of neartop.
import cli
import io
import system
import unix { Stderr }
import ./bad_input { BadInput }
import ./batch { Batch, Disagreement }
import ./calendar
import ./calendar { Period, WeekName }
import ./cutoffs { Cutoff, Cutoffs }
import ./database
import ./input
import ./parser { Parser }
import ./question
import ./question { Question }
import ./report
import ./report { Layout }
import ./season { Season, Years }
import ./settings { Order, Settings }
import ./sieve { Skipped }
import ./store
import ./threshold { Threshold, YearsToWin }
import ./values { Marks, Notation }

// Finds the stations that ranked among the leaders for most of a period.
data Options { command: Command }

type Command =
  | init(store: cli.File, Init)                   // make a store in a folder
  | load(store: cli.File, file: cli.File?, Load)  // add readings from CSV: station, week and value
  | ask(store: cli.File, Ask)                     // find the stations that stayed near the top
  | rank(store: cli.File, week: WeekName)         // print one week's ranking
  | stretches(store: cli.File, station: Text)     // print a station's stored stretches
  | reindex(store: cli.File, cutoffs: Cutoffs)    // store stretches for other cutoffs, such as 5,20
  | check(store: cli.File)                        // check the whole store against its readings

data Init {
  cutoffs: Cutoffs = Cutoffs { chosen: [5, 10, 20, 50, 100] },  // the ranks to store stretches for
  leaders: Order = :lowest,                                     // which values rank first
}

// `missing` is a list so that a second --missing can't silently replace the first.
data Load {
  missing: List<Marks>,  // values that mean no reading, such as -999,NA
  allow_negative: Bool,  // take values below zero as readings
  skip_bad: Bool,        // load the other rows, and name each bad one on standard error
}

data Ask {
  top: Cutoff,            // the worst rank that qualifies
  from: WeekName?,        // the first week of the period, such as 2026-W01
  to: WeekName?,          // the last week of the period
  season: Season?,        // in place of --from and --to, the weeks of each year, such as W23..W35
  years: Years?,          // the years in which those seasons start, such as 1996..2025
  at_least: Threshold,    // how much of the period: 3/4, 75% or a number of weeks
  in_years: YearsToWin?,  // judge each season alone, and need this many: 2/3, 50% or a number
  names_only: Bool,       // leave out the weeks, which may save reranking
  explain: Bool,          // say on standard error how the answer was found
}

Options is cli.Cli { command as "COMMAND" }
Init is cli.Cli { leaders as "--leaders" }
Load is cli.Cli { missing as "--missing MARKS" }

Ask is cli.Cli {
  top as "--top RANK",
  from as "--from WEEK",
  to as "--to WEEK",
  season as "--season WEEKS",
  years as "--years YEARS",
  at_least as "--at-least SHARE",
  in_years as "--in-years SHARE"
}

const refused: u8 = 1
const file_trouble: u8 = 3

fn run(command: Command) {
  match command {
    :init(folder, init) => {
      settings = Settings { order: init.leaders, cutoffs: init.cutoffs.stored() }
      database.init(store.create(folder.path()), settings)
    }
    :load(folder, file, options) => load(folder.path(), file, options)
    :ask(folder, options) => ask(folder.path(), options)
    :rank(folder, name) => print(report.ranks(store.open_to_read(folder.path()), name.week))
    :stretches(folder, name) => print(report.stretches(store.open_to_read(folder.path()), name))
    :reindex(folder, chosen) =>
      database.reindex(store.open_to_change(folder.path()), chosen.stored())
    :check(folder) => print(report.summary(database.check(store.open_to_read(folder.path()))))
  }
}

// Skipped rows are named first, so that no crash can leave a load kept and its skips untold.
fn load(folder: Path, file: cli.File?, options: Load) {
  claim before database.load(_, _) {
    last read_batch returned (_, skipped)
      and every bad in skipped?.rows else [] { name_skipped(bad) returned _ }
  }

  // The store is opened first, since another may take its place while the rows are read.
  opened = store.try_open_to_change(folder)
  (batch, skipped) = read_batch(file, options)
  for bad in skipped?.rows else [] { name_skipped(bad) }
  database.load(opened else store.open_to_change(folder), batch)
  if skipped is some(Skipped { rows, out_of }) {
    io.print_error("skipped {rows.size} of {out_of} rows")
  }
}

// Unlike `complain`, this fails if the line can't be written.
fn name_skipped(bad: BadInput) {
  claim if succeeds { Stderr.write returned :done }

  if Stderr.write("{complaint(bad.text())}\n") is :failed(reason) {
    fail io.error("standard error", reason)
  }
}

fn ask(folder: Path, options: Ask) {
  (asked, layout) = options.question()
  lists_weeks = not options.names_only
  answer = question.answer(store.open_to_read(folder), asked, lists_weeks)
  print(report.winners(answer, lists_weeks, layout))
  if options.explain { io.print_error(report.explanation(asked, answer, layout)) }
}

fn Ask.question(self) -> (Question, Layout) {
  match (@from, @to, @season, @years) {
    (_, _, none, _) if @in_years is not none => fail usage("--in-years needs --season")
    (some(from), some(to), none, none) => @about_period(from, to)
    (none, none, some(season), some(years)) => @about_seasons(season, years)
    (none, none, none, none) =>
      fail usage("a period is needed: give --from and --to, or --season and --years")
    (some(_), none, none, none) => fail usage("--to is needed")
    (none, some(_), none, none) => fail usage("--from is needed")
    (none, none, some(_), none) => fail usage("--season needs --years")
    (none, none, none, some(_)) => fail usage("--years needs --season")
    else => fail usage("--season and --years can't be mixed with --from or --to")
  }
}

fn Ask.about_period(self, from: WeekName, to: WeekName) -> (Question, Layout) {
  if from.week > to.week { fail usage("--from is after --to") }
  (Question.together(@top, [Period { first: from.week, last: to.week }], @at_least), :together)
}

fn Ask.about_seasons(self, season: Season, years: Years) -> (Question, Layout) {
  if not season.can_start() { fail usage("--season can't start at W53") }
  if years.first > years.last { fail usage("--years are in reverse order") }
  if not season.fits(years) { fail usage("the last season would run past 9999-W52") }
  seasons = season.periods(years)
  in_years = @in_years else return (Question.together(@top, seasons, @at_least), :together)
  (Question.year_by_year(@top, seasons, @at_least, in_years.threshold), :year_by_year(years.first))
}

fn usage(message: LogLine) -> cli.Error { cli.invalid("neartop", message) }

// Reads standard input if there's no file.
fn read_batch(file: cli.File?, options: Load) -> (Batch, Skipped?) {
  marks = options.missing.flat_map(it => it.named)
  notation = Notation { marks, allows_negative: options.allow_negative }
  var parser = Parser.new(notation, options.skip_bad)
  input.each_line(file?.path(), line => parser.add_line(line))
  parser.finish()
}

// A reader that goes away, as `head` does, ends the program quietly.
fn print(text: Str) { io.with_stdout(add => add(text)) }

fn main() -> u8 {
  options = cli.read<Options>("neartop") catch e { return cli.report(e) }
  run(options.command) catch e {
    return match e {
      cli.Error(error) => cli.report(error)
      BadInput(bad) => complain(refused, bad.text())
      Disagreement(rows) => complain(refused, rows.text())
      database.AlreadyMade(_) => complain(refused, "that folder has a store already")
      report.UnknownStation(unknown) => complain(refused, "there's no station \"{unknown.name}\"")
      store.Problem(:no_store) => complain(refused, "that folder has no store; make one with init")
      store.Problem(:damaged(what)) => complain(file_trouble, "the store is damaged, in {what}")
      input.Changed(file) =>
        complain(file_trouble, "\"{file.name}\": the file changed while it was being read")
      io.Error(error) => complain(file_trouble, "{error}")
    }
  }

  0
}

fn complain(exit_code: u8, message: Str) -> u8 { io.report(exit_code, complaint(message)) }

fn complaint(message: Str) -> LogLine { "neartop: {system.unquoted_line(message)}" }
