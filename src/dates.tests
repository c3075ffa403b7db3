fn expect_spans(cases: [(Str, Int, Int)]) {
  for (date, first, last) in cases {
    expect (date, read(date).map(span => (Int(span.first), Int(span.last))))
      == (date, some((first, last)))
  }
}

fn expect_no_spans(dates: [Str]) { expect dates.filter(date => read(date) is not none) == [] }

test "a year may have an era, a unit or a day" {
  for date in ["1720", "1720年", "1720-03-05", "1720-02-29"] { expect_spans([(date, 1720, 1720)]) }
  for date in ["79", "AD 79", "79 AD", "79 CE", "0079-08-24"] { expect_spans([(date, 79, 79)]) }
  for date in ["500 BC", "500 BCE"] { expect_spans([(date, -500, -500)]) }
  expect_spans([("1700-02-29", 1700, 1700)])
  expect_spans([("9999", 9999, 9999), ("9999999 BC", -9_999_999, -9_999_999)])
}

test "a decade or a century runs from its first year to its last" {
  expect_spans([
    ("1720s", 1720, 1729),
    ("1700s", 1700, 1799),
    ("2000s", 2000, 2099),
    ("18th century", 1700, 1799),
    ("1st century", 1, 99),
    ("2nd century AD", 100, 199),
    ("3rd century", 200, 299),
    ("11th century", 1000, 1099),
    ("13th century", 1200, 1299),
    ("21st century", 2000, 2099),
    ("100th century", 9900, 9999),
    ("1st century BC", -99, -1),
    ("5th century BC", -499, -400),
    ("112th century BCE", -11_199, -11_100),
    ("100000th century BC", -9_999_999, -9_999_900),
  ])
}

test "a century has three parts, and the early one comes first in either era" {
  expect_spans([
    ("early 18th century", 1700, 1732),
    ("early-18th century", 1700, 1732),
    ("mid 18th century", 1733, 1766),
    ("mid-18th century", 1733, 1766),
    ("late 18th century", 1767, 1799),
    ("late-18th century", 1767, 1799),
    ("Early 5th century BC", -499, -467),
    ("mid 5th century BC", -466, -433),
    ("late 5th century BC", -432, -400),
    ("early 1st century", 1, 32),
    ("late 1st century BC", -32, -1),
  ])
}

test "case, extra spaces and an abbreviation's full stops don't matter" {
  for date in ["500 B.C.", "500 b.c", "500 BC.", "500BC", " 500\u{a0} B. C. E. "] {
    expect_spans([(date, -500, -500)])
  }

  for date in ["A.D. 79", "ad79", "79 C.E."] { expect_spans([(date, 79, 79)]) }
  expect_spans([("794\u{3000}年", 794, 794)])
  expect_spans([("MID \u{2011} 18TH  Century", 1733, 1766)])
}

test "a date that's outside the limits has no span" {
  expect_no_spans(["0", "0000", "0 BC", "0s", "10000", "10000s", "10000000 BC", "9".repeat(30)])
  expect_no_spans(["0th century", "101st century", "100001st century BC"])
}

test "a date that's nearly in one of the forms has no span" {
  expect_no_spans(["", " ", "Edo period", "1720, restored 1890", "1720?", "before 1720", "-475"])
  expect_no_spans(["1720.", "17.20", "17 20", "10,000 BC", "+1720", "05", "１７２０", "昭和30年"])
  expect_no_spans(["BC 500", "AD 79 BC", "500 B..C.", "500 .BC", "500 BCs", "500年 BC", "BC"])
  expect_no_spans(["1725s", "480s BC", "early 1700s", "early 1720", "1720年3月"])
  expect_no_spans([
    "18th", "18 century", "18st century", "11st century", "18th century.", "century",
  ])
  expect_no_spans(["very late 18th century", "18th c.", "AD 1st century"])
  expect_no_spans(["1720-13-05", "1720-03-00", "1720-04-31", "1720-02-30", "1721-02-29"])
  expect_no_spans(["1720-3-05", "1720-03-5", "20-03-05", "05-03-1720", "1720-03-05 BC"])
}

test "a range runs from its first part's beginning to its second part's end" {
  for date in ["1715-1725", "1715–1725", "1715 to 1725", " 1715 - 1725年", "1715 TO AD 1725"] {
    expect_spans([(date, 1715, 1725)])
  }

  expect_spans([
    ("1720-1720", 1720, 1720),
    ("1720s-1730s", 1720, 1739),
    ("1720s to 1750 AD", 1720, 1750),
    ("18th century-1750", 1700, 1750),
    ("30 BC to AD 14", -30, 14),
    ("30 BC-14", -30, 14),
    ("480 BC-450", -480, 450),
    ("1720-03-05-1721-01-01", 1720, 1721),
    ("1720-03-05 to 1720-03-06", 1720, 1720),
    ("9999999 BC-9999", -9_999_999, 9999),
  ])
}

test "the first part may leave out the second's century or era" {
  expect_spans([
    ("17th-18th century", 1600, 1799),
    ("late 17th-mid-18th century", 1667, 1766),
    ("late-17th-early-18th century", 1667, 1732),
    ("480-450 B.C.", -480, -450),
    ("5th-4th century BC", -499, -300),
    ("5th century-350 BC", -499, -350),
    ("450-4th century BC", -450, -300),
    ("1st BC to 1st century AD", -99, 99),
    ("50-79 CE", 50, 79),
  ])
  expect_no_spans(["17th-1750", "17th century-18th", "early-mid 18th century", "480s-450 BC"])
}

test "two digits replace the last two of a bare year of four" {
  expect_spans([("1715-25", 1715, 1725), ("1701–02", 1701, 1702), ("1715 to 15", 1715, 1715)])
  expect_spans([("1715-25 AD", 1715, 1725), ("1750-05 BC", -1750, -1705), ("15-25 AD", 15, 25)])
  expect_spans([("3000-30 BC", -3000, -30), ("1750 BC-25 BC", -1750, -25)])
  expect_no_spans(["1798-02", "1715-5", "1715-725", "715-25", "AD 1715-25", "1710s-25", "1715-2a"])
  expect_no_spans(["1750-25 BC", "0001-00"])
}

test "a range that runs backwards, or isn't two parts, has no span" {
  expect_no_spans(["1750-1700", "450-480 BC", "AD 14-30 BC", "late 18th-mid 18th century"])
  expect_no_spans(["1720-03-05 to 1720-03-04", "1720-10-01 to 1720-09-30"])
  expect_no_spans(["1700-", "to 1700", "1700--1750", "1700-1725-1750", "1700/1750", "1700—1750"])
  expect_no_spans(["1700 or 1750", "17th-18th centuries", "18th-century", "1700-Edo", "-"])
}

test "circa adds five years on each side, and there's no year 0" {
  for date in ["c. 1722", "c1722", "CA. 1722", "ca 1722", "Circa 1722"] {
    expect_spans([(date, 1717, 1727)])
  }

  expect_spans([("c. 1715-25", 1710, 1730), ("c. early 18th century", 1695, 1737)])
  expect_spans([("c. A.D. 79", 74, 84), ("c. 500 BC", -505, -495), ("c. 9994", 9989, 9999)])
  expect_spans([("c. AD 6", 1, 11), ("c. AD 5", -1, 10), ("c. AD 1", -5, 6)])
  expect_spans([("c. 6 BC", -11, -1), ("c. 5 BC", -10, 1), ("c. 1 BC", -6, 5)])
  expect_no_spans(["c.", "c. c. 1722", "circa. 1722", "1722 c.", "1700-c. 1750", "c. 1750-1745"])
  expect_no_spans(["c. 9995", "c. 9999995 BC"])
}

test "a short number is a century too, if it's alone before a range's century" {
  expect_spans([("17-18th century", 1600, 1799), ("17 to 18th century", 1600, 1799)])
  expect_spans([("c. 12-13th century", 1095, 1304), ("17-mid-18th century", 1600, 1766)])
  expect_spans([("2-3rd century AD", 100, 299), ("5-4th century BC", -499, -300)])
  expect_spans([("AD 50-2nd century", 50, 199), ("100-2nd century", 100, 199)])
  expect_spans([("5-1st century BC", -499, -1)])
  expect_no_spans(["50-2nd century", "07-8th century", "late 17-18th century", "17-18 century"])
  expect_no_spans(["18-17th century"])
}

test "a short year or decade needs an era, unless it's a lone number or a shortened end" {
  expect_no_spans(["C19", "c. 19", "C18-19", "12-1985", "25-220", "60s", "79年", "1st century-50"])
  expect_spans([("AD 25-220", 25, 220), ("25-220 AD", 25, 220), ("AD 14-37", 14, 37)])
  expect_spans([("c. 79 AD", 74, 84), ("79", 79, 79), ("1715-25", 1715, 1725)])
  expect_spans([("618-907", 618, 907), ("c500", 495, 505)])
}

test "only a year of four digits may begin with 0, and it needs no era" {
  expect_spans([("c. 0079", 74, 84)])
  expect_no_spans(["AD 05"])
}

type Third = early | mid | late
type Nth = Int where 1 <= it <= 20
type Digits = Int where 1 <= it <= 2100

// A part of a date, which is spelled out and given its years from README.md's table.
type Form = ad(Digits) | bc(Digits) | day(Digits) | century(Nth, Third?, is_bc: Bool)

fn Form.spell(self) -> Text {
  match self {
    :ad(count) => "{count} A.D."
    :bc(count) => "{count} BC"
    :day(count) => "{count.zero_pad(4)}-03-05"
    :century(nth, third, is_bc) => {
      start = if third is some(name) { "{name}-" } else { "" }
      suffix = ["1st", "2nd", "3rd"].get(nth - 1) else "{nth}th"
      "{start}{suffix} century {if is_bc { "BCE" } else { "CE" }}"
    }
  }
}

fn Form.years(self) -> List<Int> {
  match self {
    :ad(count) | :day(count) => [count]
    :bc(count) => [-count]
    :century(nth, third, is_bc) => {
      hundred = List.filled_by(100, at => 100 * (nth - 1) + at)
      all = if is_bc { hundred.reversed().map(count => -count) } else { hundred }
      thirds = [all[..33], all[33..67], all[67..]]
      (if third is some(name) { thirds[Int(name)] } else { all[..] }).filter(year => year != 0)
    }
  }
}

test "any two parts make the range that counting along the years gives" (
  first: Form,
  second: Form,
  is_circa: Bool,
) {
  date =
    "{if is_circa { "c. " } else { "" }}{first.spell()}{each("-", "–", " to ")}{second.spell()}"
  all = List.filled_by(4400, at => at - 2200).filter(year => year != 0)
  from = all.find(first.years()[0]) else panic("it's among them")
  to = all.find(second.years().reversed()[0]) else panic("it's among them")
  more = if is_circa { 5 } else { 0 }

  // A day has no era of its own, so it would take the second part's.
  if from > to or (first is :day(_) and all[to] < 0) {
    expect_no_spans([date])
  } else {
    expect_spans([(date, all[from - more], all[to + more])])
  }
}

test "a date with anything else in it has no span" (form: Form, other: Char, at: u8) {
  date = form.spell()
  cut = Int(at) % (date.size + 1)
  if not other.is_space() and other is not '\0'..='\u{7f}' | '–' | '\u{2010}' | '\u{2011}' | '年' {
    expect_no_spans(["{date[..cut]}{other}{date[cut..]}"])
  }

  expect_no_spans(["{date[..cut]}{each("?", ",", "x", "/")}{date[cut..]}"])
}

// A part that names no era, and its years if they're taken to be AD.
data Bare { text: Text, first: Int, last: Int, is_short: Bool }

fn bare_parts() -> List<Bare> {
  var parts = List<Bare>()
  for digits in ["1", "9", "10", "17", "60", "99", "100", "620", "0060", "1720"] {
    first = digits.to_int() else panic("it's a number")
    one = Bare { text: digits, first, last: first, is_short: digits.size <= 2 }
    parts += [one, Bare { ..one, text: "{digits}年" }]
    if first % 10 == 0 {
      parts.push(Bare {
        ..one,
        text: "{digits}s",
        last: if first == 100 { 199 } else { first + 9 },
      })
    }
  }

  for (nth, first, last) in [("1st", 1, 99), ("late 10th", 967, 999), ("18th", 1700, 1799)] {
    parts.push(Bare { text: "{nth} century", first, last, is_short: false })
  }

  parts
}

test "no form of one part takes a short number for a year, unless that's all there is" {
  about = each("C", "c. ", "ca ", "circa ")
  for part in bare_parts() {
    is_refused = part.is_short and part.text.to_int() is none
    expect (part.text, read(part.text) is none) == (part.text, is_refused)
    date = about + part.text.replace("late", " late")
    expect (date, read(date) is none) == (date, part.is_short)
  }
}

test "nor does a range of any two forms, unless it names an era" {
  era = each("", " AD")
  for start in bare_parts() {
    for end in bare_parts() {
      date = "{start.text}-{end.text}{era}"
      is_number = start.text.to_int() is not none
      is_shortened =
        is_number and start.text.size == 4 and end.text.size == 2 and end.text.to_int() is not none
      expected = if era != "" and (end.text.ends_with("s") or end.text.ends_with("年")) {
        none  // Those forms can't have an era.
      } else if is_number and start.is_short and end.text.ends_with("century") {
        between(max(100 * start.first - 100, 1), end.last)
      } else if is_shortened {
        between(start.first, start.first / 100 * 100 + end.last)
      } else if era == "" and (start.is_short or end.is_short) {
        none
      } else {
        between(start.first, end.last)
      }

      expect (date, read(date)) == (date, expected)
    }
  }
}
