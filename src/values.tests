fn missing(marks: Str, allows_negative: Bool = false) -> Notation {
  Notation { marks: (Marks.read(marks) else panic("those are marks")).named, allows_negative }
}

test "a value below zero needs to be allowed, and -0 is zero" {
  expect Notation {}.read(each("-999", "-0.000001")) fails :below_zero
  expect Notation { allows_negative: true }.read("-999") == -999
  expect Notation {}.read(each("-0", "-0.0")) == 0
  expect Notation {}.read("9999") == 9999
}

test "a mark that's a valid value matches by number" {
  notation = missing(" -999 ,9999.0,0", each(false, true))
  expect notation.read(each("-999", "-999.0", "-9.99e2", "9999", "+09999", "-0")) is none
  expect notation.read("999") == 999
}

test "any other mark matches by its exact text" {
  notation = missing("NA, no data ,1e30,-", each(false, true))
  expect notation.read(each("NA", "no data", "1e30", "-")) is none
  expect notation.read(each("na", "NAN", "no  data", "1.0e30")) fails :not_a_number
}

test "naming one mark lets no other negative value in" {
  expect missing("-999").read("-99") fails :below_zero
}

test "a mark can't be empty" {
  expect Marks.read(each("", " ", ",", "NA,", ",NA", "NA, ,-999")) is none
}
