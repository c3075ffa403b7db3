// Searching by period, and what start-up says of the dates that have no span.
import server/scenarios
import ../catalogue_file { Line, file_of }
import ../client { combine, numeric_term, result_set, search_request, term }
import ../main { ask, records_found, titles_found, with_session }

const dated_bowls = file_of([
  Line { title: "Bowl A", date: "1720" },
  Line { title: "Bowl B", date: "c. 1722" },
  Line { title: "Bowl C", date: "1715–25" },
  Line { title: "Bowl D", date: "1720s" },
  Line { title: "Bowl E", date: "Early 18th century" },
  Line { title: "Bowl F", date: "late 17th-mid-18th century" },
  Line {
    title: "Bowl G",
    date: "Edo period",
    earliest_year: 1615,
    latest_year: 1868,
    materials: "lacquer",
  },
  Line { title: "Bowl H", date: "1720, restored 1890" },
  Line { title: "Bowl I", location: "Vault 1720" },
  Line { title: "Bowl J", date: "480-450 B.C." },
  Line { title: "Bowl K", date: "30 BC to AD 14" },
  Line { title: "Bowl L", date: "1831年" },
  Line { title: "Bowl M", date: "1798-02" },
])

fn bowl_titles(letters: Str) -> List<Text> { letters.char_list().map(letter => "Bowl {letter}") }

fn logged_about_spans() -> List<Text> {
  scenarios.server_log(0).filter(line => line.contains("span"))
}

fn period(relation: Int, text: Str) -> List<u8> { term(text, [(1, 30), (2, relation)]) }

const equal_to_year: List<(Int, Int)> = [(1, 30), (2, 3), (4, 4)]

fn equal(text: Str) -> List<u8> { term(text, equal_to_year) }

test "start-up says which objects have a date but no span" with scenarios {
  with_session(dated_bowls, () => {
    expect logged_about_spans() == ["2 objects have a date but no span, on lines 8, 13"]
  })
}

test "start-up counts them all, and lists the first 20" with scenarios {
  first_20 = List.filled_by(20, at => "{at + 2}").join(", ")
  (count, expected) = each(
    (0, List<Text>()),
    (1, ["1 object has a date but no span, on line 2"]),
    (20, ["20 objects have a date but no span, on lines {first_20}"]),
    (21, ["21 objects have a date but no span, on lines {first_20} and others"]),
  )
  with_session("\n" + (`{"title":"Bowl","date":"Edo"}` + "\n").repeat(count), () => {
    expect logged_about_spans() == expected
  })
}

test "equal with the structure of a year finds the objects that may date from it" with scenarios {
  with_session(dated_bowls, () => {
    expect titles_found(equal("1720")) == bowl_titles("ABCDEFG")
    expect titles_found(equal("1728")) == bowl_titles("DEFG")
    expect titles_found(term("1720", [(1, 30), (2, 3)])) == bowl_titles("AH")
  })
}

test "a search can ask for what's before or after a period" with scenarios {
  with_session(dated_bowls, () => {
    expect titles_found(combine(0, period(4, "1730"), period(2, "1750"))) == bowl_titles("EFG")
    expect titles_found(equal("1730 to 1750")) == bowl_titles("EFG")
    expect titles_found(period(1, "1700")) == bowl_titles("FGJK")
    expect titles_found(term("18th century", [(1, 30), (2, 5), (4, 1)])) == bowl_titles("GL")
  })
}

test "what's within a period can be saved and combined" with scenarios {
  with_session(dated_bowls, () => {
    expect titles_found(period(104, "18th century"), "a") == bowl_titles("ABCDE")
    expect titles_found(combine(2, result_set("a"), period(104, "1715-1725"))) == bowl_titles("BDE")
  })
}

test "a period may be BC, or circa" with scenarios {
  with_session(dated_bowls, () => {
    expect titles_found(numeric_term(-475, equal_to_year)) == bowl_titles("J")
    expect titles_found(period(104, "5th century BC")) == bowl_titles("J")
    expect titles_found(equal("late 5th century BC")) == []
    expect titles_found(equal("c. AD 19")) == bowl_titles("K")
    expect titles_found(equal("c. AD 20")) == []
  })
}

test "always matches tells the objects that have a span from those that don't" with scenarios {
  with_session(dated_bowls, () => {
    expect titles_found(period(103, "")) == bowl_titles("ABCDEFGJKL")
    expect titles_found(combine(2, term("bowl", [(1, 4)]), period(103, ""))) == bowl_titles("HIM")
  })
}

test "a search by period that can't be served gets a diagnostic, and the session goes on"
    with scenarios {
  with_session(dated_bowls, () => {
    for (structure, code) in [
      (equal("Edo"), 126),
      (period(1, "0"), 126),
      (period(104, "1750-1700"), 126),
      (term("1720", [(1, 30), (2, 1), (5, 1)]), 123),
      (term("1720", [(1, 4), (2, 1)]), 117),
      (term("1720", [(2, 1)]), 117),
      (period(6, "1720"), 117),
    ] {
      expect ask("a", search_request("s", structure)).refusal() == code
      expect titles_found(equal("1831")) == bowl_titles("GL")
    }
  })
}

test "a record shows only the years that the file gives, and they aren't words" with scenarios {
  with_session(dated_bowls, () => {
    expect records_found(term("lacquer"))
      == ["Title: Bowl G\nDate: Edo period\nYears: 1615 to 1868\nMaterials: lacquer\n"]
    expect records_found(term("bowl a")) == ["Title: Bowl A\nDate: 1720\n"]
    expect titles_found(term("1615")) == []
  })
}

test "the years that the file gives outrank the date" with scenarios {
  coin = Line { title: "Coin", date: "1900", earliest_year: -30, latest_year: 14 }
  with_session(file_of([coin]), () => {
    expect records_found(equal("1 BC")) == ["Title: Coin\nDate: 1900\nYears: 30 BC to 14\n"]
    expect records_found(equal("1900")) == []
  })
}

test "short numbers don't put an object in the 1st century" with scenarios {
  lines = [
    Line { title: "Bowl", date: "17-18th century" },
    Line { title: "Chair", date: "C19" },
    Line { title: "Coin", date: "AD 79" },
    Line { title: "Poster", date: "12-1985" },
  ]
  with_session(file_of(lines), () => {
    expect titles_found(equal("1st century")) == ["Coin"]
    expect logged_about_spans() == ["2 objects have a date but no span, on lines 2, 4"]
    expect ask("a", search_request("s", equal("C19"))).refusal() == 126
    expect titles_found(period(104, "17-18th century")) == ["Bowl"]
    expect titles_found(term("C19", [(1, 30)])) == ["Chair"]
  })
}
