// Reads the museum's file. This is the only module that sees a confidential location: it gives out
// nothing but Objects, which have none, so no search or response can depend on one.
//
// A location, present or previous, is public only if it's marked so. An unmarked present location
// is *confidential*, and a file that gives it away is refused. An unmarked previous one is ignored.
import io
import json { Json }
import ./object { Field, Object }
import ./place { mentions, place_key }
import ./span { Span }

// One line of the file.
type Entry {
  title: Text,
  maker: Text = "",
  date: Text = "",
  earliest_year: Int? = none,
  latest_year: Int? = none,
  materials: Text = "",
  location: Text = "",
  location_is_public: Bool = false,
  previous_location: Text = "",
  previous_location_is_public: Bool = false,
}

Entry is Json { null_is_none = false }

// None of these holds text from the file, so the log never shows a location.
pub type Problem =
  | not_a_record
  | blank_title
  | bad_years
  | control_character(Field)
  | names_its_location(Field)
  | years_name_its_location
  | confidential_on_line(Field, Int)

pub data BadLine { line_number: Int, problem: Problem }

BadLine is Shown {
  fn text(self) -> LogLine {
    reason: LogLine = match @problem {
      :not_a_record =>
        "it isn't a JSON object with a title and only the fields that README.md lists"
      :blank_title => "its title is blank"
      :bad_years => "its earliest_year and latest_year must both be given, in order, as whole numbers from -9999999 to 9999 other than 0"
      :control_character(field) => "its {field} has a line break or another control character"
      :names_its_location(field) => "its {field} gives away its confidential location"
      :years_name_its_location => "its years give away its confidential location"
      :confidential_on_line(field, other) =>
        "its {field} is public, but confidential on line {other}"
    }

    "can't use line {@line_number} of the catalogue: {reason}"
  }
}

// The file's objects in its own order, and the line that each is on.
pub data Inventory { objects: List<Object>, line_numbers: List<Int> }
  where objects.size == line_numbers.size

// The lines of the objects that have a date but no span.
pub fn Inventory.lines_without_span(self) -> List<Int> {
  var lines = List<Int>()
  for at, object in @objects {
    if not object.date.is_blank() and object.span() is none { lines.push(@line_numbers[at]) }
  }

  lines
}

pub fn load(file: Path) -> Inventory uses files.read {
  // The file's contents go to `parse` and nowhere else, not even to the log.
  claim if succeeds {
    any io.read(from, _) returned contents { from == file and result == parse(contents) }
  }

  parse(io.read(file))
}

spec fn without_blanks(lines: [[u8]]) -> [[u8]] { lines.filter(line => line.trim().size > 0) }

spec fn record_lines(contents: [u8]) -> [[u8]] { without_blanks(contents.parts('\n')) }

spec fn numbers_without_blanks(lines: [[u8]], count: Int) -> [Int] {
  require 0 <= count <= lines.size

  range_list(1, count + 1).filter(number => lines[number - 1].trim().size > 0)
}

spec fn record_line_numbers(contents: [u8]) -> [Int] {
  numbers_without_blanks(contents.parts('\n'), contents.parts('\n').size)
}

// The object has all of the entry's fields, except for each location that isn't marked as public.
spec fn Entry.is_shown_as(self, object: Object) -> Bool {
  object.title == @title
    and object.maker == @maker
    and object.date == @date
    and object.years?.first == @earliest_year
    and object.years?.last == @latest_year
    and object.materials == @materials
    and @shows_only_marked_locations(object)
}

// Each of the object's locations is the entry's if that's marked as public, and is otherwise empty.
spec fn Entry.shows_only_marked_locations(self, object: Object) -> Bool {
  (if @location_is_public { object.location == @location } else { object.location.size == 0 })
    and if @previous_location_is_public {
      object.previous_location == @previous_location
    } else {
      object.previous_location.size == 0
    }
}

// The entry's location is confidential, and is this place, however it's punctuated or spaced.
spec fn Entry.is_confidential_at(self, place: Str) -> Bool {
  not @location_is_public
    and place_key(@location).size > 0
    and place_key(@location) == place_key(place)
}

pub fn parse(contents: [u8]) -> Inventory uses nothing {
  // Each line gives one object, whatever is on the others.
  claim if succeeds {
    result.objects.size == record_lines(contents).size
      and every at, line in record_lines(contents) {
        json.decode_strict<Entry>(line) returns entry and entry.is_shown_as(result.objects[at])
      }
  }

  claim if succeeds { result.line_numbers == record_line_numbers(contents) }

  // No object is said to have been where one is now kept confidentially.
  claim if succeeds {
    every line in record_lines(contents) {
      json.decode_strict<Entry>(line) returns entry and every object in result.objects {
        not entry.is_confidential_at(object.previous_location)
      }
    }
  }

  var entries = List<Entry>(), line_numbers = List<Int>(), line_number = 0
  for line in contents.split('\n') {
    spec lines = contents.parts('\n')

    invariant line_number <= lines.size and _rest.remaining() == lines[line_number..]
    invariant entries.size == without_blanks(lines[..line_number]).size
    invariant line_numbers == numbers_without_blanks(lines, line_number)
    invariant every entry in entries { entry.keeps_its_years() }
    invariant every at, done in without_blanks(lines[..line_number]) {
      json.decode_strict<Entry>(done) returns entry and entry == entries[at]
    }

    line_number += 1
    if line.trim().is_empty() { continue }
    entry = json.decode_strict<Entry>(line) catch why {
      is_in_years = why.path is "earliest_year" | "latest_year"
      fail BadLine { line_number, problem: if is_in_years { :bad_years } else { :not_a_record } }
    }

    if entry.problem() is some(problem) { fail BadLine { line_number, problem } }
    entries.push(entry)
    line_numbers.push(line_number)
  }

  if find_exposed_location(entries) is some((public, field, confidential)) {
    problem = Problem.confidential_on_line(field, line_numbers[confidential])
    fail BadLine { line_number: line_numbers[public], problem }
  }

  Inventory { objects: publish(entries), line_numbers }
}

fn Entry.public_part(self) -> Object {
  Object {
    title: @title,
    maker: @maker,
    date: @date,
    materials: @materials,
    location: @public_location(),
    previous_location: @public_previous_location(),
    years: @years(),
  }
}

fn only_if_marked(location: Str, is_public: Bool) -> Str {
  if is_public { location } else { "" }
}

fn Entry.public_location(self) -> Str { only_if_marked(@location, @location_is_public) }

fn Entry.public_previous_location(self) -> Str {
  only_if_marked(@previous_location, @previous_location_is_public)
}

fn Entry.years(self) -> Span? { span.between(try @earliest_year, try @latest_year) }

spec fn Entry.keeps_its_years(self) -> Bool {
  @years()?.first == @earliest_year and @years()?.last == @latest_year
}

fn publish(entries: [Entry]) -> List<Object> {
  claim result.size == entries.size

  // Every location that's given out is one that the file marks as public.
  claim every at, object in result { entries[at].shows_only_marked_locations(object) }

  entries.map(entry => entry.public_part())
}

// The two differ at most in the locations, present or previous, that aren't marked as public.
spec fn Entry.differs_only_in_unmarked_locations(self, other: Entry) -> Bool {
  self == Entry { ..other, location: @location, previous_location: @previous_location }
    and (not @location_is_public or @location == other.location)
    and (not @previous_location_is_public or @previous_location == other.previous_location)
}

// Two files give the same objects, whatever their unmarked locations are, and whether or not they
// record those at all.
pub proof fn unmarked_locations_change_nothing(a: [Entry], b: [Entry]) {
  require a.size == b.size
  require every at, entry in a { entry.differs_only_in_unmarked_locations(b[at]) }

  claim publish(a) == publish(b)
}

// The same holds of the files themselves, if the server accepts both.
pub proof fn moving_confidential_objects_changes_nothing(a: [u8], b: [u8]) {
  require record_lines(a).size == record_lines(b).size
  require every at, line in record_lines(a) {
    json.decode_strict<Entry>(line) returns entry
      and json.decode_strict<Entry>(record_lines(b)[at]) returns other
      and entry.differs_only_in_unmarked_locations(other)
  }

  claim if parse(a) returns first and parse(b) returns second {
    first.objects == second.objects
      and if record_line_numbers(a) == record_line_numbers(b) { first == second }
  }
}

// The location's key, or none if it's public or isn't recorded.
fn Entry.confidential_key(self) -> Text? {
  if @location_is_public { return none }
  key = place_key(@location)
  if key.is_empty() { none } else { key }
}

fn Entry.problem(self) -> Problem? {
  claim if result is none { @keeps_its_years() }

  if @title.is_blank() { return :blank_title }
  object = @public_part()
  gives_a_year = @earliest_year is not none or @latest_year is not none
  if gives_a_year and object.years is none { return :bad_years }

  confidential = @confidential_key()
  for field in Field.all {
    text = object.field(field)

    // A line break could pass for another field in a plain-text record.
    if text.chars.any(is_control_or_line_break) { return :control_character(field) }
    if confidential is some(key) and mentions(text, key) { return :names_its_location(field) }
  }

  if confidential is some(key) and object.years is some(years) {
    if mentions(years.in_words(), key) { return :years_name_its_location }
  }

  none
}

fn is_control_or_line_break(c: Char) -> Bool {
  Int(c) < 0x20 or 0x7f <= Int(c) < 0xa0 or c is '\u{2028}' | '\u{2029}'
}

// Finds an entry that would publish a location which another keeps confidential, the field that
// it's in, and that other. The file is then refused, since leaving out just that field would let a
// confidential location change a record.
fn find_exposed_location(entries: [Entry]) -> (Size, Field, Size)? {
  claim if result is some((one, _, other)) { one < entries.size and other < entries.size }
  claim if result is none {
    every kept in entries {
      every moved in entries {
        not kept.is_confidential_at(moved.public_previous_location())
      }
    }
  }

  var confidential = Map<Text, Size>()
  for at, entry in reverse entries {
    invariant every kept in entries[at..] {
      if kept.confidential_key() is some(key) { confidential.has(key) }
    }

    confidential[entry.confidential_key() else continue] = at
  }

  for at, entry in entries {
    // No public previous location so far is a confidential one.
    invariant every moved in entries[..at] {
      not confidential.has(place_key(moved.public_previous_location()))
    }

    if confidential.get(place_key(entry.public_location())) is some(other) {
      return (at, :location, other)
    }

    if confidential.get(place_key(entry.public_previous_location())) is some(other) {
      return (at, :previous_location, other)
    }
  }

  none
}
