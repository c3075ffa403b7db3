// One client's session, from an accepted Init to its end. Nothing here waits or uses a port.
import ./agreement { Agreement }
import ./request { Request }
import ./response { Ending }

pub type Session { pub readonly agreement: Agreement }

pub fn Session.new(agreement: Agreement) -> Session { Session { agreement } }

// Returns the response, or fails if the request ends the session.
pub fn Session.respond(self, next: Request) -> List<u8> fails Ending {
  match next.operation {
    :init(_) => fail Ending.second_init
    :close => fail Ending.finished
    :unsupported => fail Ending.unsupported
  }
}
