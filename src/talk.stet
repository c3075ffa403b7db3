// Handles one connection: it reads each message, and sends the response.
import net
import tasks
import server/listener
import ./agreement { Agreement, max_message_size }
import ./ber
import ./catalogue { Catalogue }
import ./request { Request, max_request_size }
import ./response { Ending }
import ./rpn { max_operators }
import ./session { Session, max_result_sets }

pub fn options(collection: Catalogue) -> listener.Options {
  // A set has a bit for each record, and may have as much again in spare capacity. A query holds
  // one for each of its operators, and a response is copied a few times as it's wrapped.
  set_size = collection.records.size / 4
  memory = (max_result_sets + max_operators) * set_size + 8 * max_message_size
  var chosen = listener.Options {
    idle_timeout: 15m,  // A researcher reads and thinks between requests.
    request_read_timeout: 30s,
    shutdown_timeout: 4s,
    files_per_connection: 0,
    memory_per_connection: memory,
    limits: tasks.Limits { cpu: :per_slice(10s), memory: 2 * memory },
  }

  // By default, an address on a private network could hold every session.
  chosen.max_per_address = max(chosen.effective_max_connections() / 2, 1)
  chosen
}

pub fn handle_connection(edit connection: listener.Connection, collection: Catalogue) {
  // The claims on what's sent would miss bytes that went to the socket another way.
  claim never uses network.io except [
    listener.Connection.send,
    listener.Connection.read_exact,
    listener.Connection.fill_buffer,
  ]

  // No message is over the largest size that was agreed, or until then, the least that could be.
  claim before listener.Connection.send(_, bytes) {
    bytes.size <= 256
      or (last agreement.negotiate(_) returned some(agreed)
        and bytes.size <= agreed.sizes.exceptional)
  }

  converse(edit connection, collection) catch Ending(ending) {
    connection.send(response.close(none, ending))
  }
}

// Fails with an Ending if a request can't be read, so that there's no reference id to repeat.
fn converse(edit connection: listener.Connection, collection: Catalogue) {
  // The session keeps to what the client proposed in its first request, and was then told.
  claim before serve_session(_, _, kept) {
    read_request.calls.size == 1
      and last read_request(_) returned opening
      and opening.operation is :init(proposed)
      and agreement.negotiate(proposed) == kept
      and last listener.Connection.send(_, told) returned _
      and told == response.init(opening.reference_id, kept)
  }

  first = read_request(edit connection)
  :init(proposal) = first.operation else {
    ending: Ending = if first.operation is :close { :finished } else { :no_init }
    return connection.send(response.close(first.reference_id, ending))
  }

  agreed = agreement.negotiate(proposal)
  connection.send(response.init(first.reference_id, agreed))
  serve_session(edit connection, collection, agreed else return)
}

// The session is a local variable, so no other connection can reach it, and it ends with this one.
fn serve_session(edit connection: listener.Connection, collection: Catalogue, agreed: Agreement) {
  // This covers every message that's sent here, whatever built it.
  claim before listener.Connection.send(_, bytes) { bytes.size <= agreed.sizes.exceptional }
  claim before listener.Connection.send(_, bytes) {
    bytes.size <= agreed.sizes.preferred
      or (last read_request(_) returned asked
        and asked.operation is :present(present)
        and present.range.count == 1)
  }

  var session = Session.new(agreed)
  loop {
    next = read_request(edit connection)
    reply = session.respond(collection, next) catch ending {
      return connection.send(response.close(next.reference_id, ending))
    }

    connection.send(reply)
  }
}

fn read_request(edit connection: listener.Connection) -> Request {
  claim before request.decode(message) { message.size <= 65_536 }

  connection.mark_idle()  // A shutdown doesn't wait for a connection that is between requests.
  var framer = ber.Framer.new()
  loop {
    end = framer.find_end(connection.buffered()) catch _ { fail Ending.malformed }
    if framer.least_size > max_request_size { fail Ending.too_long }
    if end is some(size) {
      message = connection.read_exact(size)
      return request.decode(message) catch _ { fail Ending.malformed }
    }

    connection.fill_buffer()
  }
}

// The listener calls this whenever a connection ends, unless handle_connection returned normally.
pub fn send_goodbye(socket: net.Conn, reason: listener.EndReason) {
  claim before Net.write(_, bytes) { bytes.size <= 256 }

  ending: Ending = match reason {
    :full => :full
    :draining => :shutdown
    :idle => :idle
    :too_long => :too_long
    :stopped(_) | :closed | :aborted => return
  }

  _ = Net.write(socket, response.close(none, ending))
}
