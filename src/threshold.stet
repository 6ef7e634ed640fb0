// How many of a contest's weeks a station has to qualify in, or how many of the years it has to
// win.

pub type Positive = Int where it >= 1

pub data Share { part: Positive, whole: Positive } where part <= whole

pub type Threshold = count(Positive) | share(Share)

pub fn Threshold.needed_of(self, total: Positive) -> Positive {
  claim if self is :count(count) { result == count }

  // It's the fewest that make up the share.
  claim if self is :share(share) {
    (result - 1) * share.whole < total * share.part <= result * share.whole
  }

  match self {
    :count(count) => count
    :share(share) => Int((i128(total) * share.part + share.whole - 1) / share.whole)
  }
}

pub Threshold is Shown {
  fn text(self) -> Text {
    match self {
      :count(count) => "{count}"
      :share(share) => "{share.part}/{share.whole}"
    }
  }
}

type Percent = Decimal(6)

pub Threshold is FromText {
  misfit = "must be a share above zero, such as 3/4 or 75%, or a number of weeks, such as 39"

  fn read(text: Str) -> Threshold? {
    if text.strip_suffix("%") is some(percent) {
      return share_of((try Percent.read(percent)).units, Percent(100).units)
    }

    match text.cut('/') {
      (part, some(whole)) => share_of(try part.to_int(), try whole.to_int())
      (count, none) => :count(try Positive.of(try count.to_int()))
    }
  }
}

// A threshold that counts years. Only its message differs.
pub data YearsToWin { threshold: Threshold }

pub YearsToWin is Shown {
  fn text(self) -> Text { "{@threshold}" }
}

pub YearsToWin is FromText {
  misfit = "must be a share above zero, such as 2/3 or 50%, or a number of years, such as 20"

  fn read(text: Str) -> YearsToWin? { YearsToWin { threshold: try Threshold.read(text) } }
}

fn share_of(part: Int, whole: Int) -> Threshold? {
  if 1 <= part <= whole { :share(Share { part, whole }) } else { none }
}
