fn expect_spans(cases: [(Str, Int, Int)]) {
  for (date, first, last) in cases {
    expect (date, read(date).map(span => (Int(span.first), Int(span.last))))
      == (date, some((first, last)))
  }
}

fn expect_no_spans(dates: [Str]) { expect dates.filter(date => read(date) is not none) == [] }

test "a year may have an era, a unit or a day" {
  for date in ["1720", "1720年", "1720-03-05", "1720-02-29"] { expect_spans([(date, 1720, 1720)]) }
  for date in ["79", "AD 79", "79 AD", "79 CE", "0079-08-24"] { expect_spans([(date, 79, 79)]) }
  for date in ["500 BC", "500 BCE"] { expect_spans([(date, -500, -500)]) }
  expect_spans([("9999", 9999, 9999), ("9999999 BC", -9_999_999, -9_999_999)])
}

test "a decade or a century runs from its first year to its last" {
  expect_spans([
    ("1720s", 1720, 1729),
    ("1700s", 1700, 1799),
    ("2000s", 2000, 2099),
    ("18th century", 1700, 1799),
    ("1st century", 1, 99),
    ("2nd century AD", 100, 199),
    ("3rd century", 200, 299),
    ("11th century", 1000, 1099),
    ("13th century", 1200, 1299),
    ("21st century", 2000, 2099),
    ("100th century", 9900, 9999),
    ("1st century BC", -99, -1),
    ("5th century BC", -499, -400),
    ("112th century BCE", -11_199, -11_100),
    ("100000th century BC", -9_999_999, -9_999_900),
  ])
}

test "a century has three parts, and the early one comes first in either era" {
  expect_spans([
    ("early 18th century", 1700, 1732),
    ("early-18th century", 1700, 1732),
    ("mid 18th century", 1733, 1766),
    ("mid-18th century", 1733, 1766),
    ("late 18th century", 1767, 1799),
    ("late-18th century", 1767, 1799),
    ("Early 5th century BC", -499, -467),
    ("mid 5th century BC", -466, -433),
    ("late 5th century BC", -432, -400),
    ("early 1st century", 1, 32),
    ("late 1st century BC", -32, -1),
  ])
}

test "case, extra spaces and an abbreviation's full stops don't matter" {
  for date in ["500 B.C.", "500 b.c", "500 BC.", "500BC", " 500\u{a0} B. C. E. "] {
    expect_spans([(date, -500, -500)])
  }

  for date in ["A.D. 79", "ad79", "79 C.E.", "79\u{3000}年"] { expect_spans([(date, 79, 79)]) }
  expect_spans([("MID \u{2011} 18TH  Century", 1733, 1766)])
}

test "a date that's outside the limits has no span" {
  expect_no_spans(["0", "0000", "0 BC", "0s", "10000", "10000s", "10000000 BC", "9".repeat(30)])
  expect_no_spans(["0th century", "101st century", "100001st century BC"])
}

test "a date that's nearly in one of the forms has no span" {
  expect_no_spans(["", " ", "Edo period", "1720, restored 1890", "1720?", "before 1720", "-475"])
  expect_no_spans(["1720.", "17.20", "17 20", "10,000 BC", "+1720", "05", "１７２０", "昭和30年"])
  expect_no_spans(["BC 500", "AD 79 BC", "500 B..C.", "500 .BC", "500 BCs", "500年 BC", "BC"])
  expect_no_spans(["1725s", "480s BC", "early 1700s", "early 1720", "1720年3月"])
  expect_no_spans([
    "18th", "18 century", "18st century", "11st century", "18th century.", "century",
  ])
  expect_no_spans(["very late 18th century", "18th c.", "AD 1st century"])
  expect_no_spans(["1720-13-05", "1720-03-00", "1720-04-31", "1720-02-30", "1721-02-29"])
  expect_no_spans(["1720-3-05", "1720-03-5", "20-03-05", "05-03-1720", "1720-03-05 BC"])
}
