// One client's session, from an accepted Init to its end.
import cores
import ./agreement { Agreement, Sizes }
import ./batch { Room }
import ./catalogue { Catalogue, database_name }
import ./diagnostic { Diagnostic }
import ./query { ResultSets }
import ./record_set { RecordSet }
import ./request { Present, ReferenceId, Request, Search }
import ./response { Batch, Ending, Envelope }
import ./retrieval

pub const max_result_sets = 256
const max_name_size = 128

pub type Session { pub readonly agreement: Agreement, result_sets: ResultSets = Map() }
  claim @result_sets.size <= max_result_sets

pub fn Session.new(agreement: Agreement) -> Session {
  claim result.agreement == agreement and result.result_sets.is_empty()

  Session { agreement }
}

// Returns the response, or fails if the request ends the session. Its `uses` list keeps out any
// port through which one session could reach another's sets.
pub fn Session.respond(edit self, collection: Catalogue, next: Request) -> List<u8> fails Ending
    uses tasks {
  // Only a Present of one record may be answered with more than the preferred size.
  claim if succeeds {
    sizes = @agreement.sizes
    is_for_one = next.operation is :present(present) and present.range.count == 1
    result.size <= if is_for_one { sizes.exceptional } else { sizes.preferred }
  }

  claim @agreement == old @agreement

  // The only set that a request can change is the one that a Search names for its result.
  claim every name: List<u8> {
    is_named = next.operation is :search(search) and search.result_set == name
    is_named or identical(@result_sets.get(name), (old @result_sets).get(name))
  }

  // Even that one stays as it was, unless the client allowed it to be replaced.
  claim if next.operation is :search(search) { @keeps_protected_set(search, old @result_sets) }

  // A Search is run on the sets as they were when it arrived.
  claim before Session.answer_search(session, _, _, _) { identical(session, old self) }

  // A Search or a Present that was agreed in Init always gets its answer, and nothing else does.
  claim match next.operation {
    :search(search) if @agreement.services.search => {
      succeeds
        and any Session.answer_search(session, searched, id, asked) returned reply {
          identical(session, self)
            and identical(searched, collection)
            and id == next.reference_id
            and identical(asked, search)
            and reply == result
        }
    }
    :present(present) if @agreement.services.present =>
      succeeds and result == @answer_present(collection, next.reference_id, present)
    else => fails
  }

  match next.operation {
    :search(search) => {
      if not @agreement.services.search { fail Ending.not_agreed }
      @answer_search(collection, next.reference_id, search)
    }
    :present(present) => {
      if not @agreement.services.present { fail Ending.not_agreed }
      @answer_present(collection, next.reference_id, present)
    }
    :init(_) => fail Ending.second_init
    :close => fail Ending.finished
    :unsupported => fail Ending.unsupported
  }
}

fn Session.answer_present(
  self,
  collection: Catalogue,
  id: ReferenceId?,
  present: Present,
) -> List<u8> {
  // The records come from the set that's named, and have all of the room that was agreed.
  claim if @result_sets.get(present.result_set) is some(named) {
    sizes = @agreement.sizes
    most = if present.range.count == 1 { sizes.exceptional } else { sizes.preferred }
    room = Room { limit: most, exceptional: sizes.exceptional }
    result
      == retrieval.fetch(collection, named, present.range, Envelope { id, hit_count: none }, room)
  }

  envelope = Envelope { id, hit_count: none }
  set = @result_sets.get(present.result_set)
    else return envelope.with_refusal(Diagnostic(:no_such_result_set, present.result_set))
  Sizes { preferred, exceptional } = @agreement.sizes
  limit = if present.range.count == 1 { exceptional } else { preferred }
  retrieval.fetch(collection, set, present.range, envelope, Room { limit, exceptional })
}

fn Session.answer_search(
  edit self,
  collection: Catalogue,
  id: ReferenceId?,
  search: Search,
) -> List<u8> {
  // The hit count is the size of the set that was saved, and any records come from that set.
  claim if Session.save_matches returned _ {
    @result_sets.get(search.result_set) is some(saved)
      and holds_matches(saved, search, collection, old @result_sets)
      and {
        hits = saved.members().size
        around = Envelope { id, hit_count: hits }
        sizes = @agreement.sizes
        room = Room { limit: sizes.preferred, exceptional: sizes.exceptional }
        result
          == if search.piggyback.range(hits) is some(wanted) {
            retrieval.fetch(collection, saved, wanted, around, room)
          } else {
            around.with_batch(Batch { items: [], next_position: min(hits, 1), is_complete: true })
          }
      }
  }

  // Otherwise the client is told why, and there was a reason.
  claim Session.save_matches.calls.size == 1
  claim every Session.save_matches failed why {
    result == response.failed_search(id, why)
      and (why.condition is :interrupted or not (old self).can_answer(search))
  }

  hit_count = @save_matches(collection, search) catch why { return response.failed_search(id, why) }
  envelope = Envelope { id, hit_count }
  range = search.piggyback.range(hit_count) else return envelope.with_batch(Batch {
    items: [],
    next_position: min(hit_count, 1),
    is_complete: true,
  })

  set = @result_sets.get(search.result_set) else panic("the search has just saved this set")
  Sizes { preferred, exceptional } = @agreement.sizes
  retrieval.fetch(collection, set, range, envelope, Room { limit: preferred, exceptional })
}

spec fn Session.may_save_as(self, name: List<u8>, may_replace: Bool) -> Bool {
  name.size <= 128
    and (name == "default" or @agreement.services.named_result_sets or @agreement.version is :v2)
    and if @result_sets.has(name) { may_replace } else { @result_sets.size < 256 }
}

spec fn Session.keeps_protected_set(self, search: Search, before: ResultSets) -> Bool {
  search.may_replace
    or not before.has(search.result_set)
    or identical(@result_sets.get(search.result_set), before.get(search.result_set))
}

spec fn Session.can_answer(self, search: Search) -> Bool {
  @may_save_as(search.result_set, search.may_replace)
    and search.databases.size == 1
    and search.databases[0].equals_no_case_ascii("Default")
    and search.query is :valid(query)
    and query.names_only(@result_sets)
}

// The set holds just what the query describes, going by the sets as they were before.
spec fn holds_matches(
  set: RecordSet,
  search: Search,
  collection: Catalogue,
  before: ResultSets,
) -> Bool {
  search.query is :valid(query) and every record: Int {
    set.has(record) == query.describes(record, collection, before)
  }
}

// Runs a search, saves what it finds, and returns how many records that is.
fn Session.save_matches(edit self, collection: Catalogue, search: Search) -> Size fails Diagnostic {
  claim if succeeds {
    @result_sets.get(search.result_set) is some(saved)
      and holds_matches(saved, search, collection, old @result_sets)
      and result == saved.members().size
  }

  // A search that can be answered is, unless it's interrupted.
  claim if (old self).can_answer(search) {
    if fails why { why.condition is :interrupted }
  } else {
    fails
  }

  // After any other failure than a refused name, no set can be mistaken for this search's result.
  claim if fails and (old self).may_save_as(search.result_set, search.may_replace) {
    not @result_sets.has(search.result_set)
  }

  // No other set changes, and none is overwritten unless the client allowed that.
  claim every name: List<u8> {
    if name != search.result_set or (not search.may_replace and (old @result_sets).has(name)) {
      identical(@result_sets.get(name), (old @result_sets).get(name))
    }
  }

  claim @agreement == old @agreement

  @check_name(search.result_set, search.may_replace)
  found = find_matches(collection, @result_sets, search) catch why {
    // The standard drops the old set, so that it can't be mistaken for this search's result.
    @result_sets.swap_remove(search.result_set)
    fail why
  }

  hit_count = found.count()
  @result_sets[search.result_set] = found
  hit_count
}

fn Session.check_name(self, name: [u8], may_replace: Bool) {
  // Version 2 has no option for named sets, so its clients may always use them.
  may_choose_names = @agreement.services.named_result_sets or @agreement.version is :v2
  if not may_choose_names and name != "default" { fail Diagnostic(:naming_not_agreed, name) }
  if name.size > max_name_size { fail Diagnostic(:illegal_name, name) }

  if @result_sets.has(name) {
    if not may_replace { fail Diagnostic(:result_set_exists, name) }
  } else if @result_sets.size >= max_result_sets {
    fail Diagnostic(:too_many_result_sets, "{max_result_sets}")
  }
}

fn find_matches(collection: Catalogue, saved: ResultSets, search: Search) -> RecordSet {
  if search.databases.size > 1 { fail Diagnostic(:too_many_databases, "1") }
  database = search.databases.first() else fail Diagnostic(:no_such_database)
  if not database.equals_no_case_ascii(database_name) {
    fail Diagnostic(:no_such_database, database)
  }

  match search.query {
    // The heaviest query takes seconds in a large catalogue, so it runs on another thread while
    // this one serves the other sessions.
    :valid(query) =>
      cores.compute(() => query.evaluate(collection, saved)) else fail Diagnostic(:interrupted)
    :refused(why) => fail why
  }
}
