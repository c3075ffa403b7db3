// These tests run the real main on a simulated network and clock.
import server/scenarios { checkpoint, run_command, send_sigterm, wait, write_bytes }
import ./client { Node, close_request, element, hex, init_request }

const sample: [u8] = embed "../examples/objects.jsonl"

fn with_catalogue(contents: [u8], scenario: fn()) {
  settings = ["--listen", "127.0.0.1:8090", "--catalogue", "objects.jsonl"]
  scenarios.run(main, settings: settings, files: [("objects.jsonl", contents)], scenario)
}

fn with_server(scenario: fn()) { with_catalogue(sample, scenario) }

// Sends bytes on the named connection, and returns the one message that comes back.
fn ask(connection: Str, bytes: [u8]) -> Node {
  [reply] = client.parse(write_bytes(connection, bytes, 1s).bytes()) else panic("not one message")
  reply
}

// Sends bytes that should end the session, and returns the reason that the server gives.
fn close_reason(connection: Str, bytes: [u8]) -> Int? {
  reply = write_bytes(connection, bytes, 1s)
  expect reply.is_closed()
  client.parse(reply.bytes()).last()?.close_reason()
}

test "a Close is answered with a Close that has its reference id" with scenarios {
  with_server(() => {
    reply = write_bytes("a", hex("bf30 09 8202 6964 9f8153 01 00"), 1s)
    expect reply.bytes() == hex("bf30 12 8202 6964 9f8153 01 00 8307") + "goodbye".bytes
    expect reply.is_closed()
  })
}

test "a message may arrive a byte at a time, with an indefinite length" with scenarios {
  with_server(() => {
    for byte in hex("bf30 80 9f8153 01 00 00") {
      expect write_bytes("a", [byte], 200ms).bytes().is_empty()
    }

    expect ask("a", [0]).close_reason() == 0
  })
}

test "a malformed, oversized or unsupported message is a protocol error" with scenarios {
  with_server(() => {
    expect close_reason("empty", hex("bf30 00")) == 6
    expect close_reason("zeros", hex("0000")) == 6
    expect close_reason("huge", hex("b4 84 7fffffff")) == 6
    expect close_reason("endless", hex("b480".repeat(32_769))) == 6
    expect close_reason("scan", init_request() + hex("bf23 00")) == 6
    expect close_reason("no init", hex("bf23 00")) == 6
    expect close_reason("two inits", init_request() + init_request()) == 6
    expect close_reason("long id", close_request(element(0x82, [7; 65]))) == 6
    expect close_reason("longest id", close_request(element(0x82, [7; 64]))) == 0
  })
}

test "a client that stalls partway through a message is dropped" with scenarios {
  with_server(() => {
    _ = write_bytes("a", hex("bf30 09"), 1s)
    wait(30s)
    expect close_reason("a", []) == 7
  })
}

test "Init agrees on the version, the options and the sizes" with scenarios {
  with_server(() => {
    // This asks for 64 MiB and for services that are left out, and gives its own name.
    request =
      hex("b4 1e 8302 00e0 8403 00e9a2 8504 04000000 8604 04000000 9f6f 06") + "client".bytes
    expected = hex("b5 3c 8303 00e000 8403 00c002 8503 100000 8603 100000 8c01 ff 9f6f 22")
    expect write_bytes("a", request, 1s).bytes()
      == expected + "Collection Catalogue Search Target".bytes
    expect close_reason("a", close_request()) == 0

    older = ask("b", init_request(9000, 300, "06c0", "0780", element(0x82, "id")))
    expect older.at(0x82).contents == "id"
    expect older.at(0x83).contents == hex("00c000") and older.at(0x84).contents == hex("008000")
    expect older.int(0x85) == 300 and older.int(0x86) == 300
  })
}

test "Init is rejected if a size is too small or no version is shared" with scenarios {
  request = each(init_request(255, 4096), init_request(4096, -1), init_request(versions: "0010"))
  with_server(() => {
    reply = write_bytes("a", request, 1s)
    expect client.parse(reply.bytes()).map(node => node.at(0x8c).contents) == [[0]]
    expect reply.is_closed()
  })
}

test "an idle session is closed after 15 minutes" with scenarios {
  with_server(() => {
    _ = ask("a", init_request())
    wait(14m, jumps: 2)
    expect not write_bytes("a", [], 1s).is_closed()
    wait(1m, jumps: 2)
    expect close_reason("a", []) == 7
  })
}

test "a shutdown tells an idle client, and doesn't wait for it" with scenarios {
  with_server(() => {
    _ = ask("a", init_request())
    since = checkpoint()
    send_sigterm()
    expect since.exit_codes() == [0]
    expect checkpoint().at - since.at < 1000
    expect close_reason("a", []) == 1
  })
}

test "a bad catalogue stops the server from starting, and the log shows no location"
    with scenarios {
  contents = `{"title":"Ring from Vault 3","location":"Vault 3"}`
  scenarios.run(main, autostart: false, files: [("bad.jsonl", contents.bytes)], () => {
    ended = run_command("--listen 127.0.0.1:8090 --catalogue bad.jsonl")
    expect ended.exit_code == 1
    expect ended.stderr.contains("line 1 of the catalogue: its title gives away")
    expect not ended.stderr.contains("Vault")
    expect run_command("--listen 127.0.0.1:8090 --catalogue missing.jsonl").exit_code == 1
  })
}
