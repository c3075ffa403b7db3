// What a client and the server agree on in Init.

// The least size has room for any diagnostic, so every request can be answered.
pub const min_message_size = 256
pub const max_message_size = 1 << 20

pub type MessageSize = Int where min_message_size <= it <= max_message_size

// A response may be over the preferred size only if it holds one record that was asked for alone.
pub data Sizes { preferred: MessageSize, exceptional: MessageSize } where preferred <= exceptional

// Version 1 is identical to version 2.
pub type Version = v2 | v3

// The standard's options that this server has.
pub data Services { search: Bool, present: Bool, named_result_sets: Bool }

// `version` is the highest one that both sides know, if there is one.
pub data Proposal {
  version: Version?,
  services: Services,
  preferred_size: Int,
  exceptional_size: Int,
}

pub data Agreement { version: Version, services: Services, sizes: Sizes }

// The standard lets a server answer with larger sizes than were proposed, but the client may have
// no room for those, so this rejects the proposal instead.
pub fn negotiate(proposal: Proposal) -> Agreement? {
  claim (result is not none)
    == (proposal.version is not none
      and proposal.preferred_size >= 256
      and proposal.exceptional_size >= 256)
  claim if result is some(agreed) {
    agreed.sizes.preferred <= proposal.preferred_size
      and agreed.sizes.exceptional <= proposal.exceptional_size
  }

  // Sizes that the server can meet are accepted as they are.
  claim if result is some(agreed)
      and proposal.preferred_size <= proposal.exceptional_size <= 1 << 20 {
    agreed.sizes.preferred == proposal.preferred_size
      and agreed.sizes.exceptional == proposal.exceptional_size
  }

  exceptional = try MessageSize.of(min(proposal.exceptional_size, max_message_size))
  preferred = try MessageSize.of(min(proposal.preferred_size, exceptional))
  Agreement {
    version: try proposal.version,
    services: proposal.services,
    sizes: Sizes { preferred, exceptional },
  }
}
