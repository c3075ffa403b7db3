// The Basic Encoding Rules of ASN.1 (X.690), as far as Z39.50 needs them.
part ber_reading, ber_writing

pub type Class = universal | application | context | private

// Z39.50's tags all fit in two bytes after the first.
pub type TagNumber = Int where 0 <= it < 1 << 14

pub data Tag { class: Class, number: TagNumber }

// The tag that ASN.1 writes as [number].
pub fn context(number: TagNumber) -> Tag { Tag { class: :context, number } }

pub fn universal(number: TagNumber) -> Tag { Tag { class: :universal, number } }
