// These give a session generated requests, as bytes, and compare its answers with a plain model's.
import ./agreement { MessageSize, Services }
import ./client { Node, SearchOptions, combine, present_request, result_set, search_request, term }
import ./inventory

// With so few of each, objects, terms and steps often share one.
type Word = oak | tin | vault
type Name = a | b | c
type Code = Int where 0 <= it <= 2
type Few = Int where 0 <= it <= 6
type Small = Int where 256 <= it <= 400

data Thing { title: Word, location: Word, is_public: Bool }

type Ask = anywhere(Word) | in_location(Word) | saved(Name) | joined(Code, Ask, Ask)
type Step = search(Name, Ask, may_replace: Bool, with_records: Few) | present(Name, Few, Few)

fn Ask.encode(self) -> List<u8> {
  match self {
    :anywhere(word) => term(word.name)
    :in_location(word) => term(word.name, [(1, 5000)])
    :saved(name) => result_set(name.name)
    :joined(code, left, right) => combine(code, left.encode(), right.encode())
  }
}

fn Step.encode(self) -> List<u8> {
  match self {
    :search(name, ask, may_replace, count) => search_request(
      name.name,
      ask.encode(),
      SearchOptions { may_replace, bounds: (0, 9999, count) },
    )
    :present(name, start, count) => present_request(name.name, start, count)
  }
}

// Titles begin with their positions, which keeps the file's order. A confidential location shares
// its words with the others, but is never the same as a public one.
fn catalogue_of(things: [Thing]) -> Catalogue {
  var file = ""
  for at, thing in things {
    location = if thing.is_public { "{thing.location}" } else { "{thing.location} store" }
    file.add(`{"title":"` + "{at.zero_pad(4)} {thing.title}" + `","location":"` + location)
    file.add(`","location_is_public":` + "{thing.is_public}}\n")
  }

  Catalogue.new(inventory.parse(file))
}

fn new_session(size: MessageSize) -> Session {
  services = Services { search: true, present: true, named_result_sets: true }
  Session.new(Agreement {
    version: :v3,
    services,
    sizes: Sizes { preferred: size, exceptional: size },
  })
}

fn Session.take_step(edit self, collection: Catalogue, step: Step) -> Node {
  client.parse(@respond(collection, request.decode(step.encode())))[0]
}

// Returns the positions of the things that match, or none if a set is missing.
fn model_search(ask: Ask, things: [Thing], sets: Map<Name, List<Int>>) -> List<Int>? {
  all = List.filled_by(things.size, at => Int(at))
  match ask {
    :anywhere(word) => all.filter(
      at => things[at].title == word or (things[at].is_public and things[at].location == word)
    )
    :in_location(word) => all.filter(at => things[at].is_public and things[at].location == word)
    :saved(name) => sets.get(name)
    :joined(code, left, right) => {
      first = try model_search(left, things, sets)
      second = try model_search(right, things, sets)
      all.filter(
        at => [
          first.has(at) and second.has(at),
          first.has(at) or second.has(at),
          first.has(at) and not second.has(at),
        ][code]
      )
    }
  }
}

fn positions(reply: Node) -> List<Int?> { reply.records().map(text => text[7..11].to_int()) }

test "a session agrees with a plain model" (things: List<Thing>, steps: List<Step>) {
  collection = catalogue_of(things)
  var session = new_session(4096), sets = Map<Name, List<Int>>()
  for step in steps {
    reply = session.take_step(collection, step)
    match step {
      :search(name, _, false, _) if sets.has(name) => expect reply.refusal() == 21
      :search(name, ask, _, count) => {
        if model_search(ask, things, sets) is some(found) {
          expect reply.hits() == found.size
          expect positions(reply) == found.first_items(count).map(at => some(at))
          sets[name] = found
        } else {
          expect reply.refusal() == 30
          sets.swap_remove(name)
        }
      }
      :present(name, start, count) => match sets.get(name) {
        none => expect reply.refusal() == 30
        some(found) if not (1 <= start <= found.size) => expect reply.refusal() == 13
        some(found) => {
          expect positions(reply) == found[start - 1..].first_items(count).map(at => some(at))
          expect reply.int(0x99) == if start + count > found.size { 0 } else { start + count }
        }
      }
    }
  }
}

test "moving the confidential objects changes no byte of any response" (
  things: List<(Thing, Word)>,
  steps: List<Step>,
  size: Small,
) {
  before = catalogue_of(things.map(((thing, _)) => thing))
  after = catalogue_of(things.map(((thing, location)) => if thing.is_public {
    thing
  } else {
    Thing { ..thing, location }
  }))

  var first = new_session(size), second = new_session(size)
  for step in steps {
    expect first.take_step(before, step) == second.take_step(after, step)
  }
}

// An object that the public can't tell from any other with its title. It may have no location.
data Twin { title: Word, before: Word?, after: Word? }

fn twin_line(title: Word, location: Word?) -> Text {
  kept = if location is some(word) { `,"location":"` + "{word} store" + `"` } else { "" }
  `{"title":"` + "{title}" + `"` + kept + "}"
}

// The second file goes shelf by shelf, so its lines move along with the objects.
test "objects that look alike give the same responses, whether they're kept together or apart" (
  twins: List<Twin>,
  steps: List<Step>,
  size: Small,
) {
  first_file = twins.map(twin => twin_line(twin.title, twin.before))
  by_shelf = twins.sorted_by(twin => twin.after.map(word => Int(word)) else -1)
  second_file = by_shelf.map(twin => twin_line(twin.title, twin.after))
  before = Catalogue.new(inventory.parse(first_file.join("\n")))
  after = Catalogue.new(inventory.parse(second_file.join("\n")))

  var first = new_session(size), second = new_session(size)
  for word in Word.all {
    step = Step.search(:a, :anywhere(word), true, 6)
    reply = first.take_step(before, step)
    expect reply.hits() == twins.count(twin => twin.title == word)
    expect reply == second.take_step(after, step)
  }

  for step in steps {
    expect first.take_step(before, step) == second.take_step(after, step)
  }
}

test "a damaged request is answered or refused, and never causes a panic" (
  step: Step,
  damage: List<(u16, u8)>,
) {
  collection = catalogue_of([Thing { title: :oak, location: :tin, is_public: true }])
  var session = new_session(256), bytes = step.encode()
  _ = session.take_step(collection, :search(:a, :anywhere(:oak), true, 0))
  for (at, byte) in damage.first_items(3) { bytes[Int(at) % bytes.size] = byte }

  next = request.decode(bytes) catch _ { return }
  reply = session.respond(collection, next) catch _ { return }
  expect reply.size <= 256 and client.parse(reply).size == 1
}
