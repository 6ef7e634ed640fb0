// What the value in a row means: a reading, or that there's none.

pub type Value = Decimal(6)

// What a file writes for a week with no reading. A valid value is a number, so -999 matches -999.0.
pub type Mark = number(Value) | word(Text)

// The marks that one --missing names.
pub data Marks { named: List<Mark> }

pub Marks is Shown {
  fn text(self) -> Text {
    @named
      .map(mark => match mark {
        :number(value) => value.text()
        :word(word) => word
      })
      .join(",")
  }
}

pub Marks is FromText {
  misfit = "must be marks that aren't empty, such as -999,NA"

  fn read(text: Str) -> Marks? {
    var named = List<Mark>()
    for part in text.split(',') {
      mark = part.trim()
      if mark.is_empty() { return none }
      named.push(if Value.read(mark) is some(value) { :number(value) } else { :word(mark) })
    }

    Marks { named }
  }
}

// How the values of one load are written.
pub data Notation { marks: List<Mark> = [], allows_negative: Bool = false }

pub table BadValue | message: Str {
  not_a_number     | "isn't a number of up to 12 digits and 6 decimal places"
  below_zero       | "is below zero; use --missing if it marks a week with no reading, or --allow-negative if it's a reading"
}

spec fn Notation.is_marked(self, text: Str) -> Bool {
  any mark in @marks {
    match mark {
      :number(value) => Value.read(text) == value
      :word(word) => text == word
    }
  }
}

// Returns none if `text` says that there's no reading.
pub fn Notation.read(self, text: Str) -> Value? {
  // A marked value is just like an empty one, and nothing else withdraws a reading.
  claim (succeeds and result is none) == (text.is_empty() or @is_marked(text))

  // A reading is the number that was written, and is below zero only if the user allowed that.
  claim if succeeds and result is some(value) {
    Value.read(text) == value and (value >= 0 or @allows_negative)
  }

  // No sound value is refused.
  claim if Value.read(text) is some(value) and (value >= 0 or @allows_negative) { succeeds }

  if text.is_empty() or @marks.any(mark => mark is :word(word) and word == text) { return none }
  value = Value.read(text) else fail BadValue.not_a_number
  if @marks.has(:number(value)) { return none }
  if value < 0 and not @allows_negative { fail BadValue.below_zero }
  value
}
