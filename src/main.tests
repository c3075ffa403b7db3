// Runs the real main on a simulated network and clock. The tests that share these helpers are in
// scenarios/, by subject.
import tasks
import server/scenarios { checkpoint, run_command, send_sigterm, wait, write_bytes }
import ./catalogue_file { file_of_titles }
import ./client {
  Node, SearchOptions, close_request, combine, element, hex, init_request, present_request,
  result_set, search_request, term,
}

pub const sample: [u8] = embed "../examples/objects.jsonl"

// The titles begin with their positions, and have these sizes.
pub fn titles_of_sizes(sizes: [Int]) -> Text {
  file_of_titles(List.filled_by(sizes.size, at => "{at + 1} pot ".pad_end(sizes[at], 'x')))
}

pub fn with_server(catalogue: [u8], scenario: fn()) {
  settings = ["--listen", "127.0.0.1:8090", "--catalogue", "objects.jsonl"]
  scenarios.run(main, settings: settings, files: [("objects.jsonl", catalogue)], scenario)
}

// Runs the scenario once the connection "a" has opened a session.
pub fn with_session(catalogue: [u8], scenario: fn()) {
  with_server(catalogue, () => {
    _ = ask("a", init_request())
    scenario()
  })
}

// Expects the server not to start, and to say why. These tests keep their confidential objects in
// vaults, so it mustn't print that word.
pub fn expect_refused(catalogue: [u8], reason: Str) {
  scenarios.run(main, autostart: false, files: [("bad.jsonl", catalogue)], () => {
    ended = run_command("--listen 127.0.0.1:8090 --catalogue bad.jsonl")
    expect ended.exit_code == 1
    expect ended.stderr.contains(reason)
    expect not (ended.stdout + ended.stderr).lower_ascii().contains("vault")
  })
}

// Sends bytes on the named connection, and returns the one message that comes back.
pub fn ask(connection: Str, bytes: [u8]) -> Node {
  [reply] = client.parse(write_bytes(connection, bytes, 1s).bytes()) else panic("not one message")
  reply
}

// Sends bytes that should end the session, and returns the reason that the server gives.
pub fn close_reason(connection: Str, bytes: [u8]) -> Int? {
  reply = write_bytes(connection, bytes, 1s)
  expect reply.is_closed()
  client.parse(reply.bytes()).last()?.close_reason()
}

pub fn hits(connection: Str, structure: [u8], name: Str = "default") -> Int? {
  ask(connection, search_request(name, structure)).hits()
}

pub fn records_found(structure: [u8], name: Str = "default") -> List<Text> {
  reply = ask("a", search_request(name, structure, SearchOptions { bounds: (99, 99, 0) }))
  expect reply.hits() == reply.records().size
  reply.records()
}

pub fn titles_found(structure: [u8], name: Str = "default") -> List<Text> {
  records_found(structure, name).map(text => copy text.lines()[0].trim_prefix("Title: "))
}

// Gives the start of each record, and then the next position and the present status.
pub fn summary(reply: Node) -> Text {
  records = reply.records().map(text => text.trim_prefix("Title: ").cut_text(" pot").0)
  "{records.join(", ")}; next {reply.int(0x99)}; status {reply.int(0x9b)}"
}

test "a missing catalogue stops the server from starting" with scenarios {
  scenarios.run(main, autostart: false, () => {
    expect run_command("--listen 127.0.0.1:8090 --catalogue missing.jsonl").exit_code == 1
  })
}

test "a Close is answered with a Close that has its reference id" with scenarios {
  with_server(sample, () => {
    reply = write_bytes("a", hex("bf30 09 8202 6964 9f8153 01 00"), 1s)
    expect reply.bytes() == hex("bf30 12 8202 6964 9f8153 01 00 8307") + "goodbye".bytes
    expect reply.is_closed()
  })
}

test "a message may arrive a byte at a time, with an indefinite length" with scenarios {
  with_server(sample, () => {
    for byte in hex("bf30 80 9f8153 01 00 00") {
      expect write_bytes("a", [byte], 200ms).bytes().is_empty()
    }

    expect ask("a", [0]).close_reason() == 0
  })
}

test "a malformed, oversized or unsupported message is a protocol error" with scenarios {
  with_server(sample, () => {
    expect close_reason("empty", hex("bf30 00")) == 6
    expect close_reason("zeros", hex("0000")) == 6
    expect close_reason("huge", hex("b4 84 7fffffff")) == 6
    expect close_reason("endless", hex("b480".repeat(32_769))) == 6
    expect close_reason("scan", init_request() + hex("bf23 00")) == 6
    expect close_reason("no init", hex("bf23 00")) == 6
    expect close_reason("two inits", init_request() + init_request()) == 6
    expect close_reason("long id", close_request(element(0x82, [7; 65]))) == 6
    expect close_reason("longest id", close_request(element(0x82, [7; 64]))) == 0
  })
}

// A Close of exactly this size. Its padding is a field that the server ignores.
fn close_of_size(size: Int, is_indefinite: Bool) -> List<u8> {
  if is_indefinite {
    concat([hex("bf30 80 9f8153 01 00"), element(0x04, "x".repeat(size - 16)), hex("0000")])
  } else {
    close_request(element(0x04, "x".repeat(size - 29)))
  }
}

test "a request may have exactly 64 KiB, and no more" with scenarios {
  is_indefinite = each(false, true)
  with_server(sample, () => {
    largest = close_of_size(65_536, is_indefinite)
    expect largest.size == 65_536
    expect close_reason("first", largest) == 0

    // The limit is for each request, and not for all that has arrived.
    expect close_reason("second", init_request() + largest) == 0
    expect ask("over", close_of_size(65_537, is_indefinite)).at(0x83).contents
      == "the request is too long"
  })
}

test "a client that stalls partway through a message is dropped" with scenarios {
  with_server(sample, () => {
    _ = write_bytes("a", hex("bf30 09"), 1s)
    wait(30s)
    expect close_reason("a", []) == 7
  })
}

test "Init agrees on the version, the options and the sizes" with scenarios {
  with_server(sample, () => {
    // This asks for 64 MiB and for services that are left out, and gives its own name.
    request =
      hex("b4 1e 8302 00e0 8403 00e9a2 8504 04000000 8604 04000000 9f6f 06") + "client".bytes
    expected = hex("b5 3c 8303 00e000 8403 00c002 8503 100000 8603 100000 8c01 ff 9f6f 22")
    expect write_bytes("a", request, 1s).bytes()
      == expected + "Collection Catalogue Search Target".bytes
    expect close_reason("a", close_request()) == 0

    older = ask("b", init_request(9000, 300, "06c0", "0780", element(0x82, "id")))
    expect older.at(0x82).contents == "id"
    expect older.at(0x83).contents == hex("00c000") and older.at(0x84).contents == hex("008000")
    expect older.int(0x85) == 300 and older.int(0x86) == 300

    unequal = ask("c", init_request(500, 1000))
    expect unequal.int(0x85) == 500 and unequal.int(0x86) == 1000
    expect ask("only 1", init_request(versions: "0780")).at(0x83).contents == hex("00c000")
    expect ask("only 2", init_request(versions: "0640")).at(0x83).contents == hex("00c000")
  })
}

test "Init is rejected if a size is too small or no version is shared" with scenarios {
  request = each(init_request(255, 4096), init_request(4096, -1), init_request(versions: "0010"))
  with_server(sample, () => {
    reply = write_bytes("a", request, 1s)
    expect client.parse(reply.bytes()).map(node => node.at(0x8c).contents) == [[0]]
    expect reply.bytes().starts_with(hex("b5 3a 8303 00e000 8403 00c002 8502 0100 8602 0100"))
    expect reply.is_closed()
  })
}

test "an idle session is closed after 15 minutes" with scenarios {
  with_session(sample, () => {
    wait(14m, jumps: 2)
    expect not write_bytes("a", [], 1s).is_closed()
    wait(1m, jumps: 2)
    expect close_reason("a", []) == 7
  })
}

test "a shutdown tells an idle client, and doesn't wait for it" with scenarios {
  with_session(sample, () => {
    since = checkpoint()
    send_sigterm()
    expect since.exit_codes() == [0]
    expect checkpoint().at - since.at < 1000
    expect close_reason("a", []) == 1
  })
}

test "a search and its response have the standard's bytes" with scenarios {
  with_session(sample, () => {
    bounds = "8d0100 8e0101 8f0100 900101 910131 b20a 9f6907 44656661756c74"
    title_is_bowl = "a017 bf6614 bf2c0a 3008 9f780101 9f790104 9f2d04 626f776c"
    request = hex("b6 80 {bounds} b580 a180 0607 2a8648ce130301 {title_is_bowl} 0000 0000 0000")
    expect write_bytes("a", request, 1s).bytes() == hex("b70f 970103 980100 990101 9601ff 9b0100")
  })
}

test "a refusal has the standard's bytes, and its request's reference id" with scenarios {
  with_session(sample, () => {
    id = element(0x82, "id")
    no_such_set = "bf8102 0f 0607 2a8648ce130401 02011e 1a0174"
    search = search_request("s", result_set("t"), SearchOptions { extra: id })
    expect write_bytes("a", search, 1s).bytes()
      == hex("b726 82026964 970100 980100 990100 960100 9a0103 {no_such_set}")
    expect write_bytes("a", present_request("t", 1, 1, id), 1s).bytes()
      == hex("b920 82026964 980100 990100 9b0105 {no_such_set}")
    expect ask("a", close_request(id)).at(0x82).contents == "id"
  })
}

test "each field can be searched, with AND, OR and AND-NOT" with scenarios {
  with_session(sample, () => {
    expect hits("a", term("durer albrecht", [(1, 1003)])) == 1
    expect hits("a", term("durer", [(1, 4)])) == 0
    expect hits("a", term("17", [(1, 30), (5, 1)])) == 3
    expect hits("a", term("gallery 2", [(1, 5000)])) == 2

    bowl = term("bowl", [(1, 4)])
    silver = term("silver", [(1, 1031)])
    expect hits("a", combine(0, bowl, silver)) == 1
    expect hits("a", combine(1, bowl, silver)) == 4
    expect hits("a", combine(2, bowl, silver)) == 2
    expect hits("a", combine(2, silver, bowl)) == 1
  })
}

test "a result set can be reused and replaced, but only with leave" with scenarios {
  with_session(sample, () => {
    expect hits("a", term("bowl"), "bowls") == 3
    expect hits("a", combine(2, result_set("bowls"), term("gold")), "bowls") == 2

    keep = SearchOptions { may_replace: false }
    expect ask("a", search_request("bowls", term("ink"), keep)).refusal() == 21
    expect ask("a", search_request("copy", result_set("bowls"), keep)).hits() == 2

    // A search that fails leaves no set of its name, and the others as they were.
    failed = ask("a", search_request("bowls", term("bowl", [(1, 7)])))
    expect failed.hits() is none and failed.refusal() == 114 and failed.int(0x9a) == 3
    expect ask("a", search_request("default", result_set("bowls"))).refusal() == 30
    expect hits("a", result_set("copy")) == 2
  })
}

test "sessions that use the same name at once each keep their own set" with scenarios {
  with_server(sample, () => {
    words = ["gold", "silver", "bowl"]
    counts = simulate(only: [], () => tasks.map_index(3, i => {
      _ = ask("client-{i}", init_request())
      _ = hits("client-{i}", term(words[i]), "mine")
      hits("client-{i}", result_set("mine"))
    }))

    expect counts == [1, 2, 3]

    _ = ask("other", init_request())
    expect ask("other", search_request("default", result_set("mine"))).refusal() == 30
    expect close_reason("client-0", close_request()) == 0
    _ = ask("again", init_request())
    expect ask("again", search_request("default", result_set("mine"))).refusal() == 30
  })
}

type Mischief = garbage | stalls | hangs_up | never_reads

fn make_mischief(mischief: Mischief) {
  search = search_request("s", term("pot"))
  bytes = match mischief {
    :garbage => hex("b6 03 ffffff")
    :stalls | :hangs_up => copy search[..search.size - 1]
    :never_reads => search + List.filled(40, present_request("s", 1, 3)).join([])
  }

  _ = ask(mischief.name, init_request(1 << 20, 1 << 20))
  _ = write_bytes(mischief.name, bytes, 0s)
  if mischief is :hangs_up { scenarios.close(mischief.name) }
}

test "a client is served while others send garbage, stall, hang up or stop reading" with scenarios {
  with_server(titles_of_sizes([9, 9, 20_000]), () => {
    since = checkpoint()
    _ = simulate(only: [], () => tasks.map_index(Mischief.all.size + 1, i => {
      if Mischief.all.get(i) is some(mischief) { return make_mischief(mischief) }
      _ = ask("a", init_request())
      for _ in 0..3 { expect hits("a", term("pot"), "s") == 3 }
    }))

    for _ in 0..2 {
      expect summary(ask("a", present_request("s", 1, 2))) == "1, 2; next 3; status 0"
      wait(2m)
    }

    // The server did have to wait for the one that stopped reading, and then dropped it.
    expect since.was_logged("didn't read anything")
    expect write_bytes("never_reads", [], 1s).is_closed()
    expect ask("new", init_request()).int(0x85) == 4096
    expect since.exit_codes().is_empty()
  })
}

test "a session may have 256 result sets, and can still replace one" with scenarios {
  with_session(sample, () => {
    for n in 0..256 { expect hits("a", term("bowl"), "{n}") == 3 }
    expect ask("a", search_request("256", term("bowl"))).refusal() == 112
    expect hits("a", term("gold"), "0") == 1
  })
}

test "a search needs the one database, a legal name, and what Init agreed" with scenarios {
  with_session(sample, () => {
    cases: List<(List<Text>, Int?)> = [
      (["DEFAULT"], none),
      (["books"], 235),
      ([], 235),
      (["Default", "b"], 111),
    ]
    for (databases, code) in cases {
      expect ask("a", search_request("s", term("bowl"), SearchOptions { databases })).refusal()
        == code
    }

    expect hits("a", term("bowl"), "n".repeat(128)) == 3
    expect ask("a", search_request("n".repeat(129), term("bowl"))).refusal() == 128

    _ = ask("unnamed", init_request(options: "06c0"))
    expect ask("unnamed", search_request("s", term("bowl"))).refusal() == 22
    expect hits("unnamed", term("bowl")) == 3
    _ = ask("v2", init_request(versions: "06c0", options: "06c0"))
    expect hits("v2", term("bowl"), "s") == 3

    expect close_reason("b", init_request(options: "00") + search_request("s", term("bowl"))) == 6
    expect close_reason("c", search_request("s", term("bowl"))) == 6
  })
}

test "Present sends plain-text records, with no confidential location" with scenarios {
  with_session(sample, () => {
    _ = hits("a", term("bowl"), "1")
    expect ask("a", present_request("1", 1, 9)).records() == [
      "Title: Blue and white bowl\nMaker: Jingdezhen kilns\nDate: c. 1720\n"
        + "Materials: porcelain, cobalt\nLocation: Gallery 2\n",
      "Title: Offering bowl\nMaterials: gold\n",
      "Title: Sugar bowl\nMaker: Hester Bateman\nDate: 1784\nMaterials: silver\n",
    ]

    reply = write_bytes("a", hex("b8 14 9f1f0131 9e0102 9d0101 9f68072a8648ce130565"), 1s)
    header = "b94e 980101 990103 9b0100 bc43 3041 8007 44656661756c74"
    external = "a136 a134 2832 0607 2a8648ce130565 a027 1b25"
    expect reply.bytes() == hex(header + external) + "Title: Offering bowl\nMaterials: gold\n".bytes
  })
}

test "Present stops at the preferred size, and a large record has to be asked for alone"
    with scenarios {
  with_server(titles_of_sizes([150, 150, 150, 600, 2000, 10]), () => {
    _ = ask("a", init_request(500, 1000))
    _ = hits("a", term("pot"), "s")
    expect summary(ask("a", present_request("s", 1, 6))) == "1, 2; next 3; status 2"
    expect summary(ask("a", present_request("s", 3, 4)))
      == "3, diagnostic 16, diagnostic 17, 6; next 0; status 0"
    expect summary(ask("a", present_request("s", 4, 1))) == "4; next 5; status 0"
    expect summary(ask("a", present_request("s", 5, 1))) == "diagnostic 17; next 6; status 0"
    expect summary(ask("a", present_request("s", 2, 0))) == "; next 2; status 0"
    expect summary(ask("a", present_request("s", 6, Int.max_value()))) == "6; next 0; status 0"
  })
}

test "a response that's full of diagnostics still says that it stopped early" with scenarios {
  with_server(titles_of_sizes([300; 9]), () => {
    _ = ask("a", init_request(256, 256))
    _ = hits("a", term("pot"), "s")
    reply = ask("a", present_request("s", 1, 9))
    expect reply.records().size == 7 and reply.int(0x99) == 8 and reply.int(0x9b) == 2
  })
}

test "a Present that can't be served gets a diagnostic, and the session goes on" with scenarios {
  with_session(sample, () => {
    _ = hits("a", term("bowl"), "s")
    expect summary(ask("a", present_request("t", 1, 1))) == "; next 0; status 5"
    expect ask("a", present_request("t", 1, 1)).refusal() == 30
    for (start, count) in [(0, 1), (4, 1), (1, -1), (Int.min_value(), 1), (Int.max_value(), 9)] {
      expect ask("a", present_request("s", start, count)).refusal() == 13
    }

    marc = "9f68 07 2a8648ce13050a"
    for (extra, code) in [
      (marc, 239),
      ("b303 800158", 25),
      ("b302 a100", 26),
      ("bf815100", 244),
      ("bf815400", 243),
    ] {
      expect ask("a", present_request("s", 1, 1, hex(extra))).refusal() == code
    }

    expect ask("a", present_request("s", 1, 3, hex("b303 800142"))).records().size == 3
    _ = ask("b", init_request())
    expect ask("b", present_request("s", 1, 1)).refusal() == 30
    expect close_reason("c", init_request(options: "0780") + present_request("s", 1, 1)) == 6
  })
}

fn search_pots(bounds: (Int, Int, Int), extra: Str = "") -> Node {
  ask("a", search_request("s", term("pot"), SearchOptions { bounds, extra: hex(extra) }))
}

test "a Search sends all of a small set, some of a medium one and none of a large one"
    with scenarios {
  with_session(titles_of_sizes([9, 9, 9]), () => {
    expect summary(search_pots((3, 4, 1))) == "1, 2, 3; next 0; status 0"
    expect summary(search_pots((2, 4, 2))) == "1, 2; next 3; status 0"
    expect summary(search_pots((2, 4, 9))) == "1, 2, 3; next 0; status 0"
    expect summary(search_pots((2, 3, 2))) == "; next 1; status 0"
    expect summary(search_pots((-1, 9, -1))) == "; next 1; status 0"

    nothing = ask("a", search_request("s", term("pan"), SearchOptions { bounds: (3, 4, 1) }))
    expect nothing.hits() == 0 and summary(nothing) == "; next 0; status 0"
  })
}

test "a Search never uses the exceptional size, even for one record" with scenarios {
  with_server(titles_of_sizes([600, 150, 150, 150]), () => {
    _ = ask("a", init_request(500, 1000))
    expect summary(search_pots((0, 9, 1))) == "diagnostic 16; next 2; status 0"
    expect summary(search_pots((9, 10, 0))) == "diagnostic 16, 2, 3; next 4; status 2"
  })
}

test "a Search saves its set even if the records can't be sent in the form it asks for"
    with scenarios {
  with_session(titles_of_sizes([9, 9, 9]), () => {
    odd_small_set = "bf6403 800158"
    expect search_pots((2, 4, 2), odd_small_set).records().size == 2

    refused = search_pots((3, 4, 2), odd_small_set)
    expect refused.hits() == 3 and refused.refusal() == 25
    expect summary(refused) == "; next 1; status 5"

    odd_medium_set = "bf6503 800158"
    expect search_pots((3, 4, 2), odd_medium_set).records().size == 3
    expect search_pots((2, 4, 2), odd_medium_set).refusal() == 25
    expect search_pots((2, 4, 0), odd_medium_set).refusal() is none
    expect ask("a", present_request("s", 1, 3)).records().size == 3
  })
}
