// These give a session generated requests, as bytes, and compare its answers with a plain model's.
import ./agreement { MessageSize, Services }
import ./catalogue_file { Line, file_of }
import ./client {
  Node, SearchOptions, combine, element, present_request, result_set, search_request, term,
}
import ./inventory

// With so few of each, objects, terms and steps often share one.
type Word = oak | tin | vault
type Name = a | b | c
type Code = Int where 0 <= it <= 2
type Few = Int where 0 <= it <= 6
type Small = Int where 256 <= it <= 400

type Year = Int where -3 <= it <= 3 and it != 0

data Years { first: Year, last: Year } where first <= last

data Thing {
  title: Word,
  location: Word,
  is_public: Bool,
  previous: Word? = none,
  is_previous_public: Bool? = none,
  date: Years? = none,
  is_doubtful: Bool = false,  // Its date ends with a question mark.
  given: Years? = none,
}

table Comparison   | code: Int {
  less             | 1
  less_or_equal    | 2
  equal            | 3
  greater_or_equal | 4
  greater          | 5
  always           | 103
  within           | 104
}

type Ask =
  | anywhere(Word)
  | in_location(Word)
  | previously(Word)
  | dated(Comparison, Years)
  | saved(Name)
  | joined(Code, Ask, Ask)

type Step = search(Name, Ask, may_replace: Bool, with_records: Few) | present(Name, Few, Few)

fn Years.spell(self) -> Text {
  [@first, @last].map(year => if year < 0 { "{-year} BC" } else { "AD {year}" })[..].join(" to ")
}

fn Years.list(self) -> List<Int> {
  List.filled_by(@last - @first + 1, at => @first + at).filter(year => year != 0)
}

fn Thing.shown_previous(self) -> Word? {
  if @is_previous_public == true { @previous } else { none }
}

fn Ask.encode(self) -> List<u8> {
  match self {
    :anywhere(word) => term(word.name)
    :in_location(word) => term(word.name, [(1, 5000)])
    :previously(word) => term(word.name, [(1, 5001)])
    :dated(comparison, period) => term(period.spell(), [(1, 31), (2, comparison.code), (4, 4)])
    :saved(name) => result_set(name.name)
    :joined(code, left, right) => combine(code, left.encode(), right.encode())
  }
}

fn Step.encode(self) -> List<u8> {
  match self {
    :search(name, ask, may_replace, count) => search_request(
      name.name,
      ask.encode(),
      SearchOptions { may_replace, bounds: (0, 9999, count) },
    )
    :present(name, start, count) => present_request(name.name, start, count)
  }
}

fn load(lines: [Line]) -> Catalogue { Catalogue.new(inventory.parse(file_of(lines)).objects) }

// Titles begin with their positions, which keeps the file's order. A confidential location shares
// its words with the others, but is never the same as a public or a previous one.
fn Thing.line(self, position: Int) -> Line {
  Line {
    title: "{position.zero_pad(4)} {@title}",
    date: (@date?.spell() else "") + if @is_doubtful { "?" } else { "" },
    earliest_year: @given?.first,
    latest_year: @given?.last,
    location: if @is_public { "{@location}" } else { "{@location} store" },
    location_is_public: @is_public,
    previous_location: @previous?.name,
    previous_location_is_public: @is_previous_public,
  }
}

fn catalogue_of(things: [Thing]) -> Catalogue {
  load(List.filled_by(things.size, at => things[at].line(at)))
}

fn new_session(size: MessageSize, extra_for_one: Size = 0) -> Session {
  services = Services { search: true, present: true, named_result_sets: true }
  Session.new(Agreement {
    version: :v3,
    services,
    sizes: Sizes { preferred: size, exceptional: size + extra_for_one },
  })
}

fn Session.ask(edit self, collection: Catalogue, bytes: [u8]) -> Node {
  client.parse(@respond(collection, request.decode(bytes)))[0]
}

fn Session.take_step(edit self, collection: Catalogue, step: Step) -> Node {
  @ask(collection, step.encode())
}

fn Thing.fits(self, comparison: Comparison, period: [Int]) -> Bool {
  years = @given?.list() else if @is_doubtful { [] } else { @date?.list() else [] }
  match comparison {
    :less => years.any(year => year < period[0])
    :less_or_equal => years.any(year => year <= period[period.size - 1])
    :equal => years.any(year => period.has(year))
    :greater_or_equal => years.any(year => year >= period[0])
    :greater => years.any(year => year > period[period.size - 1])
    :always => not years.is_empty()
    :within => not years.is_empty() and years.all(year => period.has(year))
  }
}

// Returns the positions of the things that match, or none if a set is missing.
fn model_search(ask: Ask, things: [Thing], sets: Map<Name, List<Int>>) -> List<Int>? {
  all = List.filled_by(things.size, at => Int(at))
  match ask {
    :anywhere(word) => all.filter(
      at => things[at].title == word
        or (things[at].is_public and things[at].location == word)
        or things[at].shown_previous() == word
    )
    :in_location(word) => all.filter(at => things[at].is_public and things[at].location == word)
    :previously(word) => all.filter(at => things[at].shown_previous() == word)
    :dated(comparison, period) => all.filter(at => things[at].fits(comparison, period.list()))
    :saved(name) => sets.get(name)
    :joined(code, left, right) => {
      first = try model_search(left, things, sets)
      second = try model_search(right, things, sets)
      all.filter(
        at => [
          first.has(at) and second.has(at),
          first.has(at) or second.has(at),
          first.has(at) and not second.has(at),
        ][code]
      )
    }
  }
}

fn positions(reply: Node) -> List<Int?> { reply.records().map(text => text[7..11].to_int()) }

test "a session agrees with a plain model" (things: List<Thing>, steps: List<Step>) {
  collection = catalogue_of(things)
  var session = new_session(4096), sets = Map<Name, List<Int>>()
  for step in steps {
    reply = session.take_step(collection, step)
    match step {
      :search(name, _, false, _) if sets.has(name) => expect reply.refusal() == 21
      :search(name, ask, _, count) => {
        if model_search(ask, things, sets) is some(found) {
          expect reply.hits() == found.size
          expect positions(reply) == found.first_items(count).map(at => some(at))
          sets[name] = found
        } else {
          expect reply.refusal() == 30
          sets.swap_remove(name)
        }
      }
      :present(name, start, count) => match sets.get(name) {
        none => expect reply.refusal() == 30
        some(found) if not (1 <= start <= found.size) => expect reply.refusal() == 13
        some(found) => {
          expect positions(reply) == found[start - 1..].first_items(count).map(at => some(at))
          expect reply.int(0x99) == if start + count > found.size { 0 } else { start + count }
        }
      }
    }
  }
}

test "moving the confidential objects changes no byte of any response" (
  things: List<(Thing, Word)>,
  steps: List<Step>,
  size: Small,
) {
  before = catalogue_of(things.map(((thing, _)) => thing))
  after = catalogue_of(things.map(((thing, location)) => if thing.is_public {
    thing
  } else {
    Thing { ..thing, location }
  }))

  var first = new_session(size), second = new_session(size)
  for step in steps {
    expect first.take_step(before, step) == second.take_step(after, step)
  }
}

test "a previous location that isn't marked public changes no byte of any response" (
  things: List<(Thing, Word?)>,
  steps: List<Step>,
  size: Small,
) {
  before = catalogue_of(things.map(((thing, _)) => thing))
  after = catalogue_of(things.map(((thing, previous)) => if thing.is_previous_public == true {
    thing
  } else {
    Thing { ..thing, previous }
  }))

  expect before.records == after.records
  var first = new_session(size), second = new_session(size)
  for step in steps {
    expect first.take_step(before, step) == second.take_step(after, step)
  }
}

// An object that the public can't tell from any other with its title. It may have no location.
data Twin { title: Word, before: Word?, after: Word? }

fn twin_line(title: Word, location: Word?) -> Line {
  Line { title: title.name, location: location.map(word => "{word} store") }
}

// The second file goes shelf by shelf, so its lines move along with the objects.
test "objects that look alike give the same responses, whether they're kept together or apart" (
  twins: List<Twin>,
  steps: List<Step>,
  size: Small,
) {
  before = load(twins.map(twin => twin_line(twin.title, twin.before)))
  by_shelf = twins.sorted_by(twin => twin.after.map(word => Int(word)) else -1)
  after = load(by_shelf.map(twin => twin_line(twin.title, twin.after)))

  var first = new_session(size), second = new_session(size)
  for word in Word.all {
    step = Step.search(:a, :anywhere(word), true, 6)
    reply = first.take_step(before, step)
    expect reply.hits() == twins.count(twin => twin.title == word)
    expect reply == second.take_step(after, step)
  }

  for step in steps {
    expect first.take_step(before, step) == second.take_step(after, step)
  }
}

type Padding = Int where 0 <= it <= 450
type IdSize = Int where 0 <= it <= 64

// A session with room for anything shows how large a response would have been.
test "resuming after a Search gives each match once, and a diagnostic says what a Present would do" (
  objects: List<(Bool, Padding)>,
  size: Small,
  extra_for_one: u8,
  id_size: IdSize,
) {
  var lines = List<Line>(), matches = List<Text>()
  for at, (is_match, padding) in objects {
    title = "{at.zero_pad(4)} {if is_match { "pot" } else { "pan" }} {"x".repeat(padding)}"
    lines.push(Line { title })
    if is_match { matches.push("Title: {title}\n") }
  }

  collection = load(lines)
  id = element(0x82, "i".repeat(id_size))
  var session = new_session(size, extra_for_one), roomy = new_session(1 << 20)
  search = search_request("s", term("pot"), SearchOptions { bounds: (9999, 9999, 0), extra: id })
  _ = roomy.ask(collection, search)

  var reply = session.ask(collection, search), received = List<Text>()
  expect reply.hits() == matches.size
  loop {
    expect reply.size <= size and reply.at(0x82).contents == "i".repeat(id_size)
    received.append(reply.records())
    if reply.int(0x99) == 0 { break }
    expect not reply.records().is_empty() and reply.int(0x99) == received.size + 1
    reply = session.ask(collection, present_request("s", reply.int(0x99), 9999, id))
  }

  expect received.size == matches.size
  for at, text in matches {
    just_that = present_request("s", at + 1, 1, id)
    fits_alone = roomy.ask(collection, just_that).size <= size + extra_for_one
    expect session.ask(collection, just_that).records()
      == [if fits_alone { text } else { "diagnostic 17" }]
    expect received[at] == text or received[at] == "diagnostic {if fits_alone { 16 } else { 17 }}"
  }
}

// The records are as small as can be, so this is where cutting the count down could lose one.
test "a Present of small records stops only when one more wouldn't fit" {
  collection = load(List.filled(200, Line { title: "a" }))
  var roomy = new_session(1 << 20)
  search = search_request("s", term("a"))
  _ = roomy.ask(collection, search)
  count = each(7, 8, 126, 127, 128, 200)
  whole = roomy.ask(collection, present_request("s", 1, count))
  expect whole.records().size == count

  for (size, expected) in [(whole.size, count), (whole.size - 1, count - 1)] {
    var session = new_session(size)
    _ = session.ask(collection, search)
    expect session.ask(collection, present_request("s", 1, 200)).records().size == expected
  }
}

test "a damaged request is answered or refused, and never causes a panic" (
  step: Step,
  damage: List<(u16, u8)>,
) {
  collection = catalogue_of([Thing { title: :oak, location: :tin, is_public: true }])
  var session = new_session(256), bytes = step.encode()
  _ = session.take_step(collection, :search(:a, :anywhere(:oak), true, 0))
  for (at, byte) in damage.first_items(3) { bytes[Int(at) % bytes.size] = byte }

  next = request.decode(bytes) catch _ { return }
  reply = session.respond(collection, next) catch _ { return }
  expect reply.size <= 256 and client.parse(reply).size == 1
}
