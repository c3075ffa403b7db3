// A Boolean query, and the records that it finds.
import ./catalogue { Catalogue, Term }
import ./diagnostic { Diagnostic }
import ./record_set { RecordSet }
import ./span { Relation, Span }

pub type Operator = both | either | first_only  // AND, OR and AND-NOT

pub type Query =
  | term(Term)
  | period(Relation, Span)
  | result_set(name: List<u8>)
  | combined(Operator, Query, Query)

pub type ResultSets = Map<List<u8>, RecordSet>

// What a query means, for one record.
pub spec fn Query.describes(self, record: Int, collection: Catalogue, saved: ResultSets) -> Bool {
  match self {
    :term(term) => collection.matches(record, term)
    :period(relation, period) => collection.is_dated(record, relation, period)
    :result_set(name) => saved.get(name) is some(set) and set.has(record)
    :combined(operator, left, right) => {
      in_left = left.describes(record, collection, saved)
      in_right = right.describes(record, collection, saved)
      match operator {
        :both => in_left and in_right
        :either => in_left or in_right
        :first_only => in_left and not in_right
      }
    }
  }
}

pub spec fn Query.names_only(self, saved: ResultSets) -> Bool {
  match self {
    :term(_) | :period(_, _) => true
    :result_set(name) => saved.has(name)
    :combined(_, left, right) => left.names_only(saved) and right.names_only(saved)
  }
}

pub fn Query.evaluate(self, collection: Catalogue, saved: ResultSets) -> RecordSet
    fails Diagnostic {
  claim succeeds == @names_only(saved)
  claim if succeeds {
    every record: Int { result.has(record) == @describes(record, collection, saved) }
  }

  match self {
    :term(term) => collection.find(term)
    :period(relation, period) => collection.find_dated(relation, period)
    :result_set(name) => saved.get(name) else fail Diagnostic(:no_such_result_set, name)
    :combined(operator, left, right) => {
      var found = left.evaluate(collection, saved)
      other = right.evaluate(collection, saved)
      match operator {
        :both => found.retain_all(other)
        :either => found.add_all(other)
        :first_only => found.remove_all(other)
      }

      found
    }
  }
}
