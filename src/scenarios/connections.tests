// Framing, Init, Close, timeouts and shutdown, and clients that misbehave.
import tasks
import server/scenarios { checkpoint, send_sigterm, wait, write_bytes }
import ../client {
  close_request, element, hex, init_request, present_request, search_request, term,
}
import ../main {
  ask, close_reason, hits, sample, summary, titles_of_sizes, with_server, with_session,
}

test "a Close is answered with a Close that has its reference id" with scenarios {
  with_server(sample, () => {
    reply = write_bytes("a", hex("bf30 09 8202 6964 9f8153 01 00"), 1s)
    expect reply.bytes() == hex("bf30 12 8202 6964 9f8153 01 00 8307") + "goodbye".bytes
    expect reply.is_closed()
  })
}

test "a message may arrive a byte at a time, with an indefinite length" with scenarios {
  with_server(sample, () => {
    for byte in hex("bf30 80 9f8153 01 00 00") {
      expect write_bytes("a", [byte], 200ms).bytes().is_empty()
    }

    expect ask("a", [0]).close_reason() == 0
  })
}

test "a malformed, oversized or unsupported message is a protocol error" with scenarios {
  with_server(sample, () => {
    expect close_reason("empty", hex("bf30 00")) == 6
    expect close_reason("zeros", hex("0000")) == 6
    expect close_reason("huge", hex("b4 84 7fffffff")) == 6
    expect close_reason("endless", hex("b480".repeat(32_769))) == 6
    expect close_reason("scan", init_request() + hex("bf23 00")) == 6
    expect close_reason("no init", hex("bf23 00")) == 6
    expect close_reason("two inits", init_request() + init_request()) == 6
    expect close_reason("long id", close_request(element(0x82, [7; 65]))) == 6
    expect close_reason("longest id", close_request(element(0x82, [7; 64]))) == 0
  })
}

// A Close of exactly this size. Its padding is a field that the server ignores.
fn close_of_size(size: Int, is_indefinite: Bool) -> List<u8> {
  if is_indefinite {
    concat([hex("bf30 80 9f8153 01 00"), element(0x04, "x".repeat(size - 16)), hex("0000")])
  } else {
    close_request(element(0x04, "x".repeat(size - 29)))
  }
}

test "a request may have exactly 64 KiB, and no more" with scenarios {
  is_indefinite = each(false, true)
  with_server(sample, () => {
    largest = close_of_size(65_536, is_indefinite)
    expect largest.size == 65_536
    expect close_reason("first", largest) == 0

    // The limit is for each request, and not for all that has arrived.
    expect close_reason("second", init_request() + largest) == 0
    expect ask("over", close_of_size(65_537, is_indefinite)).at(0x83).contents
      == "the request is too long"
  })
}

test "a client that stalls partway through a message is dropped" with scenarios {
  with_server(sample, () => {
    _ = write_bytes("a", hex("bf30 09"), 1s)
    wait(30s)
    expect close_reason("a", []) == 7
  })
}

test "Init agrees on the version, the options and the sizes" with scenarios {
  with_server(sample, () => {
    // This asks for 64 MiB and for services that are left out, and gives its own name.
    request =
      hex("b4 1e 8302 00e0 8403 00e9a2 8504 04000000 8604 04000000 9f6f 06") + "client".bytes
    expected = hex("b5 3c 8303 00e000 8403 00c002 8503 100000 8603 100000 8c01 ff 9f6f 22")
    expect write_bytes("a", request, 1s).bytes()
      == expected + "Collection Catalogue Search Target".bytes
    expect close_reason("a", close_request()) == 0

    older = ask("b", init_request(9000, 300, "06c0", "0780", element(0x82, "id")))
    expect older.at(0x82).contents == "id"
    expect older.at(0x83).contents == hex("00c000") and older.at(0x84).contents == hex("008000")
    expect older.int(0x85) == 300 and older.int(0x86) == 300

    unequal = ask("c", init_request(500, 1000))
    expect unequal.int(0x85) == 500 and unequal.int(0x86) == 1000
    expect ask("only 1", init_request(versions: "0780")).at(0x83).contents == hex("00c000")
    expect ask("only 2", init_request(versions: "0640")).at(0x83).contents == hex("00c000")
  })
}

test "Init is rejected if a size is too small or no version is shared" with scenarios {
  request = each(init_request(255, 4096), init_request(4096, -1), init_request(versions: "0010"))
  with_server(sample, () => {
    reply = write_bytes("a", request, 1s)
    expect client.parse(reply.bytes()).map(node => node.at(0x8c).contents) == [[0]]
    expect reply.bytes().starts_with(hex("b5 3a 8303 00e000 8403 00c002 8502 0100 8602 0100"))
    expect reply.is_closed()
  })
}

test "an idle session is closed after 15 minutes" with scenarios {
  with_session(sample, () => {
    wait(14m, jumps: 2)
    expect not write_bytes("a", [], 1s).is_closed()
    wait(1m, jumps: 2)
    expect close_reason("a", []) == 7
  })
}

test "a shutdown tells an idle client, and doesn't wait for it" with scenarios {
  with_session(sample, () => {
    since = checkpoint()
    send_sigterm()
    expect since.exit_codes() == [0]
    expect checkpoint().at - since.at < 1000
    expect close_reason("a", []) == 1
  })
}

type Mischief = garbage | stalls | hangs_up | never_reads

fn make_mischief(mischief: Mischief) {
  search = search_request("s", term("pot"))
  bytes = match mischief {
    :garbage => hex("b6 03 ffffff")
    :stalls | :hangs_up => copy search[..search.size - 1]
    :never_reads => search + List.filled(40, present_request("s", 1, 3)).join([])
  }

  _ = ask(mischief.name, init_request(1 << 20, 1 << 20))
  _ = write_bytes(mischief.name, bytes, 0s)
  if mischief is :hangs_up { scenarios.close(mischief.name) }
}

test "a client is served while others send garbage, stall, hang up or stop reading" with scenarios {
  with_server(titles_of_sizes([9, 9, 20_000]), () => {
    since = checkpoint()
    _ = simulate(only: [], () => tasks.map_index(Mischief.all.size + 1, i => {
      if Mischief.all.get(i) is some(mischief) { return make_mischief(mischief) }
      _ = ask("a", init_request())
      for _ in 0..3 { expect hits("a", term("pot"), "s") == 3 }
    }))

    for _ in 0..2 {
      expect summary(ask("a", present_request("s", 1, 2))) == "1, 2; next 3; status 0"
      wait(2m)
    }

    // The server did have to wait for the one that stopped reading, and then dropped it.
    expect since.was_logged("didn't read anything")
    expect write_bytes("never_reads", [], 1s).is_closed()
    expect ask("new", init_request()).int(0x85) == 4096
    expect since.exit_codes().is_empty()
  })
}
