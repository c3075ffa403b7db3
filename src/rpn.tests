import ./catalogue { Term }
import ./client {
  any_term, bib1, combine, element, hex, number, numeric_term, result_set, term, type_1,
}
import ./object { Field }
import ./span { Relation }

fn read_query(bytes: [u8]) -> Query { decode(ber.parse(bytes)[0]) }

// Returns the diagnostic's code and detail, or "accepted".
fn verdict(bytes: [u8]) -> Text {
  _ = read_query(bytes) catch Diagnostic(why) {
    return "{why.condition.code} {why.detail.utf8_lossy()}"
  }

  "accepted"
}

fn operand(attributes: [u8], value: [u8]) -> List<u8> {
  type_1(element(0xa0, element(0xbf66, element(0xbf2c, attributes) + value)))
}

test "operators, terms and result sets are read in order" {
  bowls = Query.term(Term { fields: [:title], words: [["blue"], ["bo"]], is_truncated: true })
  bytes = type_1(combine(2, term("Blue Bo", [(1, 4), (5, 1)]), result_set("seen")))
  expect read_query(bytes) == :combined(:first_only, bowls, :result_set("seen"))
}

test "a term may be a number, and with no attributes it searches every field" {
  expected = Query.term(Term { fields: copy Field.all, words: [["1784"]], is_truncated: false })
  expect read_query(operand([], number(0x9f8157, 1784))) == expected
  expect read_query(operand([], element(0x9f8158, "1784"))) == expected
}

test "an attribute is honored or refused, and never ignored" {
  expect verdict(type_1(term("a", [(1, 1016), (2, 3), (3, 3), (4, 1), (5, 100), (6, 1)])))
    == "accepted"
  expect verdict(type_1(term("a", [(1, 7)]))) == "114 7"
  expect verdict(type_1(term("a", [(2, 1)]))) == "117 1"
  expect verdict(type_1(term("a", [(3, 1)]))) == "119 1"
  expect verdict(type_1(term("a b", [(4, 1)]))) == "118 1"
  expect verdict(type_1(term("a", [(5, 2)]))) == "120 2"
  expect verdict(type_1(term("a", [(6, 3)]))) == "122 3"
  expect verdict(type_1(term("a", [(7, 1)]))) == "113 7"
  expect verdict(type_1(term("a", [(1, 4), (1, 30)]))) == "123 1"
}

test "each use attribute searches the fields that README.md gives for it" {
  cases: List<(List<Int>, List<Field>)> = [
    ([4], [:title]),
    ([1, 1003], [:maker]),
    ([30, 31], [:date]),
    ([1031], [:materials]),
    ([5000], [:location]),
    ([5001], [:previous_location]),
    ([1016, 1017, 1035], [:title, :maker, :date, :materials, :location, :previous_location]),
  ]
  for use in 0..=5002 {
    bytes = type_1(term("a", [(1, use)]))
    if cases.first_where(((uses, _)) => uses.has(use)) is some((_, fields)) {
      expect read_query(bytes) == :term(Term { fields, words: [["a"]], is_truncated: false })
    } else {
      expect verdict(bytes) == "114 {use}"
    }
  }
}

test "the other attributes have just the values that README.md lists" {
  supported = [(2, 3), (3, 3), (4, 1), (4, 2), (4, 4), (4, 6), (5, 1), (5, 100), (6, 1)]
  for kind in 2..=7 {
    for value in 0..=110 {
      is_accepted = verdict(type_1(term("a", [(kind, value)]))) == "accepted"
      expect is_accepted == supported.has((kind, value))
    }
  }
}

test "a query with a wrong tag is malformed, and isn't taken for another query" {
  both = term("a") + term("b")
  structure = each(
    element(0xa2, both + element(0xbf2e, hex("8000"))),
    element(0xa1, both + element(0xbf2f, hex("8000"))),
    element(0xa0, element(0xbf66, element(0xbf2b, []) + element(0x9f2d, "a"))),
    element(0xa0, element(0xbf66, element(0x9f2d, "a"))),
    element(0xa0, element(0x9f20, "a")),
    both,
  )
  expect verdict(type_1(structure)) fails Malformed {}
}

test "each part that's left out has its own diagnostic" {
  word = element(0x9f2d, "a")
  gils = hex("2a8648ce130305")
  expect verdict(element(0xa2, element(0x04, "ti=bowl"))) == "107 2"
  expect verdict(element(0xa1, element(0x06, gils) + term("a"))) == "121 1.2.840.10003.3.5"
  expect verdict(operand(element(0x30, element(0x81, gils)), word)) == "121 1.2.840.10003.3.5"
  expect verdict(operand(element(0x30, number(0x9f78, 1) + hex("bf816000")), word)) == "246 "
  expect verdict(operand([], hex("9f815d00"))) == "229 221"
  expect verdict(type_1(combine(3, term("a"), term("b")))) == "110 3"
  expect verdict(type_1(element(0xa0, hex("bf815600")))) == "245 "
  expect verdict(type_1(term(" ? "))) == "125 it has no letters or digits"
  expect verdict(type_1(term([0xff]))) == "125 it isn't UTF-8"
  expect verdict(element(0xbf65, element(0x06, bib1) + term("a"))) == "accepted"
  expect verdict(type_1(element(0xa1, term("a")))) fails Malformed {}
}

test "a query may have 100 operators and 256 words" {
  var chain = term("a")
  for _ in 0..100 { chain = combine(1, chain, term("a")) }
  expect verdict(type_1(chain)) == "accepted"
  expect verdict(type_1(combine(0, term("a"), chain))) == "6 100"

  expect verdict(type_1(combine(0, term("a ".repeat(255)), term("b")))) == "accepted"
  expect verdict(type_1(combine(0, term("a ".repeat(255)), term("b c")))) == "5 256"
}

test "a word counts once toward the limit, however many unspaced letters it has" {
  expect verdict(type_1(term("葛飾北斎 ".repeat(256)))) == "accepted"
  expect verdict(type_1(term("葛飾北斎 ".repeat(256) + "画"))) == "5 256"
  expect verdict(type_1(term("葛飾北斎".repeat(256), [(4, 1)]))) == "accepted"
  expect verdict(type_1(term("葛飾 北斎", [(4, 1)]))) == "118 1"
}

const year_1720 = Span { first: 1720, last: 1720 }

test "only a date is searched by period, with just the relations that README.md lists" {
  use = each(30, 31)
  relations: List<(Int, Relation)> = [
    (1, :less),
    (2, :less_or_equal),
    (3, :equal),
    (4, :greater_or_equal),
    (5, :greater),
    (104, :within),
  ]
  for code in 0..=110 {
    bytes = type_1(term("1720", [(4, 4), (2, code), (1, use)]))
    if relations.first_where(((other, _)) => other == code) is some((_, relation)) {
      expect read_query(bytes) == :period(relation, year_1720)
    } else if code != 103 {
      expect verdict(bytes) == "117 {code}"
    }

    for other_use in [1, 4, 1003, 1016, 1017, 1031, 1035, 5000, 5001] {
      expect verdict(type_1(term("1720", [(1, other_use), (2, code), (4, 4)])))
        == if code == 3 { "accepted" } else { "117 {code}" }
    }
  }
}

test "equal is by period with structure 4, and otherwise by words" {
  words = Query.term(Term { fields: [:date], words: [["1720"]], is_truncated: false })
  relation = each(List<(Int, Int)>(), [(2, 3)])
  expect read_query(type_1(term("1720", relation + [(1, 30), (4, 4)])))
    == :period(:equal, year_1720)
  expect read_query(type_1(term("1720", relation + [(1, 30)]))) == words
  for structure in [1, 2, 6] {
    expect read_query(type_1(term("1720", relation + [(1, 30), (4, structure)]))) == words
  }

  expect read_query(type_1(term("1720", relation + [(4, 4)]))) is :term(_)
}

test "a search by period honors or refuses each of its other attributes" {
  period = [(1, 30), (2, each(1, 103, 104))]
  supported = [(3, 3), (4, 1), (4, 2), (4, 4), (4, 6), (5, 100), (6, 1)]
  for (kind, code) in [(1, 123), (2, 123), (3, 119), (4, 118), (5, 120), (6, 122), (7, 113)] {
    for value in 0..=110 {
      answer = verdict(type_1(term("late 18th century", period + [(kind, value)])))
      if supported.has((kind, value)) {
        expect answer == "accepted"
      } else {
        expect answer.starts_with(if (kind, value) == (5, 1) { "123 " } else { "{code} " })
      }
    }
  }

  expect verdict(type_1(term("Edo", period + [(5, 1)]))) == "123 a period can't be truncated"
}

test "a term has to be a period, unless it always matches" {
  (value, refusal) = each(
    (element(0x9f2d, ""), "126 "),
    (element(0x9f2d, "-475"), "126 -475"),
    (element(0x9f8158, "Edo"), "126 Edo"),
    (element(0x9f2d, [0xff]), "126 ?"),
    (number(0x9f8157, 0), "126 0"),
    (number(0x9f8157, 10_000), "126 10000"),
    (number(0x9f8157, -10_000_000), "126 -10000000"),
    (number(0x9f8157, Int.min_value()), "126 {Int.min_value()}"),
    (hex("9f815d00"), "229 221"),
  )
  expect verdict(type_1(any_term(value, [(1, 30), (2, 104)]))) == refusal
  expect read_query(type_1(any_term(value, [(1, 30), (2, 103)]))) == :period(:within, all_years)
}

test "a numeric term is a year, and negative for BC" {
  year = each(-9_999_999, -1, 1, 9999)
  expect read_query(type_1(numeric_term(year, [(1, 30), (2, 1)])))
    == :period(:less, Span { first: year, last: year })
}

test "a period counts as one word" {
  period = term("c. early 18th century", [(1, 30), (2, each(103, 104))])
  expect verdict(type_1(combine(0, term("a ".repeat(255)), period))) == "accepted"
  expect verdict(type_1(combine(0, term("a ".repeat(256)), period))) == "5 256"
}

test "a search of words is refused for its term before its attributes" {
  word = element(0x9f2d, "?")
  attributes = each(element(0x30, []), hex("30"), element(0x30, number(0x9f78, 1)))
  expect verdict(operand(attributes, word)) == "125 it has no letters or digits"
  expect verdict(type_1(term("?", [(1, 30), (2, 6)]))) == "125 it has no letters or digits"
}

test "the first attribute that can't be honored is the one that's refused" {
  expect verdict(type_1(term("1720", [(5, 2), (1, 7)]))) == "120 2"
  expect verdict(type_1(term("1720", [(1, 7), (5, 2)]))) == "114 7"
  expect verdict(type_1(term("1720", [(1, 30), (2, 1), (1, 4)]))) == "123 1"
  expect verdict(type_1(term("1720", [(1, 4), (2, 1), (1, 30)]))) == "117 1"
  expect verdict(type_1(term("1720", [(3, 1), (5, 1), (1, 30), (2, 1)]))) == "119 1"
  expect verdict(type_1(term("1720", [(5, 1), (3, 1), (1, 30), (2, 1)])))
    == "123 a period can't be truncated"
}

fn attribute(kind: Int, value: Int, extra: [u8] = []) -> List<u8> {
  element(0x30, extra + number(0x9f78, kind) + number(0x9f79, value))
}

test "a period's relation isn't blamed for a fault that comes before its use" {
  year = element(0x9f2d, "1720")
  less = attribute(2, 1)
  gils = element(0x81, hex("2a8648ce130305"))
  complex = element(0x30, number(0x9f78, 5) + hex("bf816000"))
  expect verdict(operand(less + attribute(1, 30, gils), year)) == "121 1.2.840.10003.3.5"
  expect verdict(operand(less + complex + attribute(1, 30), year)) == "246 "
  expect verdict(operand(less + less + attribute(1, 30), year)) == "123 2"

  // Nothing is read after an attribute that has no type, so this one is a search of words.
  expect verdict(operand(less + element(0x30, []) + attribute(1, 30), year)) == "117 1"
}
