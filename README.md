# Collection catalogue search target

A Z39.50 server for searching a museum's object records. SPEC.md says what it's for.
