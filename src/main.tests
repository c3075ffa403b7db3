// Runs the real main on a simulated network and clock. The tests that share these helpers are in
// scenarios/, by subject.
import server/scenarios { run_command, write_bytes }
import ./catalogue_file { file_of_titles }
import ./client { Node, SearchOptions, init_request, search_request }

pub const sample: [u8] = embed "../examples/objects.jsonl"

// The titles begin with their positions, and have these sizes.
pub fn titles_of_sizes(sizes: [Int]) -> Text {
  file_of_titles(List.filled_by(sizes.size, at => "{at + 1} pot ".pad_end(sizes[at], 'x')))
}

pub fn with_server(catalogue: [u8], scenario: fn()) {
  settings = ["--listen", "127.0.0.1:8090", "--catalogue", "objects.jsonl"]
  scenarios.run(main, settings: settings, files: [("objects.jsonl", catalogue)], scenario)
}

// Runs the scenario once the connection "a" has opened a session.
pub fn with_session(catalogue: [u8], scenario: fn()) {
  with_server(catalogue, () => {
    _ = ask("a", init_request())
    scenario()
  })
}

// Expects the server not to start, and to say why. These tests keep their confidential objects in
// vaults, so it mustn't print that word.
pub fn expect_refused(catalogue: [u8], reason: Str) {
  scenarios.run(main, autostart: false, files: [("bad.jsonl", catalogue)], () => {
    ended = run_command("--listen 127.0.0.1:8090 --catalogue bad.jsonl")
    expect ended.exit_code == 1
    expect ended.stderr.contains(reason)
    expect not (ended.stdout + ended.stderr).lower_ascii().contains("vault")
  })
}

// Sends bytes on the named connection, and returns the one message that comes back.
pub fn ask(connection: Str, bytes: [u8]) -> Node {
  [reply] = client.parse(write_bytes(connection, bytes, 1s).bytes()) else panic("not one message")
  reply
}

// Sends bytes that should end the session, and returns the reason that the server gives.
pub fn close_reason(connection: Str, bytes: [u8]) -> Int? {
  reply = write_bytes(connection, bytes, 1s)
  expect reply.is_closed()
  client.parse(reply.bytes()).last()?.close_reason()
}

pub fn hits(connection: Str, structure: [u8], name: Str = "default") -> Int? {
  ask(connection, search_request(name, structure)).hits()
}

pub fn records_found(structure: [u8], name: Str = "default") -> List<Text> {
  reply = ask("a", search_request(name, structure, SearchOptions { bounds: (99, 99, 0) }))
  expect reply.hits() == reply.records().size
  reply.records()
}

pub fn titles_found(structure: [u8], name: Str = "default") -> List<Text> {
  records_found(structure, name).map(text => copy text.lines()[0].trim_prefix("Title: "))
}

// Gives the start of each record, and then the next position and the present status.
pub fn summary(reply: Node) -> Text {
  records = reply.records().map(text => text.trim_prefix("Title: ").cut_text(" pot").0)
  "{records.join(", ")}; next {reply.int(0x99)}; status {reply.int(0x9b)}"
}

test "a missing catalogue stops the server from starting" with scenarios {
  scenarios.run(main, autostart: false, () => {
    expect run_command("--listen 127.0.0.1:8090 --catalogue missing.jsonl").exit_code == 1
  })
}
