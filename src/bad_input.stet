// A fault at one line of a load's file. It refuses the load, or is the reason that a row is
// skipped.

pub data BadInput { line: Int, message: Text }

pub BadInput is Shown {
  fn text(self) -> Text { "line {@line}: {@message}" }
}
