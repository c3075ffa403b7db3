// A Boolean query.
import ./catalogue { Term }

pub type Operator = both | either | first_only  // AND, OR and AND-NOT

pub type Query = term(Term) | result_set(name: List<u8>) | combined(Operator, Query, Query)
