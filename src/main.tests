// These tests run the real main on a simulated network and clock.
import server/scenarios { wait, write_bytes }
import ./client { Node, close_request, element, hex }

fn with_server(scenario: fn()) {
  scenarios.run(main, settings: ["--listen", "127.0.0.1:8090"], scenario)
}

// Sends bytes on the named connection, and returns the one message that comes back.
fn ask(connection: Str, bytes: [u8]) -> Node {
  [reply] = client.parse(write_bytes(connection, bytes, 1s).bytes()) else panic("not one message")
  reply
}

// Sends bytes that should end the session, and returns the reason that the server gives.
fn close_reason(connection: Str, bytes: [u8]) -> Int? {
  reply = write_bytes(connection, bytes, 1s)
  expect reply.is_closed()
  client.parse(reply.bytes()).last()?.close_reason()
}

test "a Close is answered with a Close that has its reference id" with scenarios {
  with_server(() => {
    reply = write_bytes("a", hex("bf30 09 8202 6964 9f8153 01 00"), 1s)
    expect reply.bytes() == hex("bf30 12 8202 6964 9f8153 01 00 8307") + "goodbye".bytes
    expect reply.is_closed()
  })
}

test "a message may arrive a byte at a time, with an indefinite length" with scenarios {
  with_server(() => {
    for byte in hex("bf30 80 9f8153 01 00 00") {
      expect write_bytes("a", [byte], 200ms).bytes().is_empty()
    }

    expect ask("a", [0]).close_reason() == 0
  })
}

test "a malformed, oversized or unsupported message is a protocol error" with scenarios {
  with_server(() => {
    expect close_reason("empty", hex("bf30 00")) == 6
    expect close_reason("zeros", hex("0000")) == 6
    expect close_reason("huge", hex("b4 84 7fffffff")) == 6
    expect close_reason("endless", hex("b480".repeat(32_769))) == 6
    expect close_reason("scan", hex("bf23 00")) == 6
    expect close_reason("long id", close_request(element(0x82, [7; 65]))) == 6
    expect close_reason("longest id", close_request(element(0x82, [7; 64]))) == 0
  })
}

test "a client that stalls partway through a message is dropped" with scenarios {
  with_server(() => {
    _ = write_bytes("a", hex("bf30 09"), 1s)
    wait(30s)
    expect close_reason("a", []) == 7
  })
}
