// Searches, their Boolean operators and the result sets that they save.
import tasks
import server/scenarios { write_bytes }
import ../catalogue_file { file_of_titles }
import ../client {
  SearchOptions, close_request, combine, element, hex, init_request, present_request, result_set,
  search_request, term,
}
import ../main { ask, close_reason, hits, sample, titles_found, with_server, with_session }

test "a search and its response have the standard's bytes" with scenarios {
  with_session(sample, () => {
    bounds = "8d0100 8e0101 8f0100 900101 910131 b20a 9f6907 44656661756c74"
    title_is_bowl = "a017 bf6614 bf2c0a 3008 9f780101 9f790104 9f2d04 626f776c"
    request = hex("b6 80 {bounds} b580 a180 0607 2a8648ce130301 {title_is_bowl} 0000 0000 0000")
    expect write_bytes("a", request, 1s).bytes() == hex("b70f 970103 980100 990101 9601ff 9b0100")
  })
}

test "a refusal has the standard's bytes, and its request's reference id" with scenarios {
  with_session(sample, () => {
    id = element(0x82, "id")
    no_such_set = "bf8102 0f 0607 2a8648ce130401 02011e 1a0174"
    search = search_request("s", result_set("t"), SearchOptions { extra: id })
    expect write_bytes("a", search, 1s).bytes()
      == hex("b726 82026964 970100 980100 990100 960100 9a0103 {no_such_set}")
    expect write_bytes("a", present_request("t", 1, 1, id), 1s).bytes()
      == hex("b920 82026964 980100 990100 9b0105 {no_such_set}")
    expect ask("a", close_request(id)).at(0x82).contents == "id"
  })
}

test "each field can be searched, with AND, OR and AND-NOT" with scenarios {
  with_session(sample, () => {
    expect hits("a", term("durer albrecht", [(1, 1003)])) == 1
    expect hits("a", term("durer", [(1, 4)])) == 0
    expect hits("a", term("17", [(1, 30), (5, 1)])) == 3
    expect hits("a", term("gallery 2", [(1, 5000)])) == 2

    bowl = term("bowl", [(1, 4)])
    silver = term("silver", [(1, 1031)])
    expect hits("a", combine(0, bowl, silver)) == 1
    expect hits("a", combine(1, bowl, silver)) == 4
    expect hits("a", combine(2, bowl, silver)) == 2
    expect hits("a", combine(2, silver, bowl)) == 1
  })
}

test "a search needs the one database, a legal name, and what Init agreed" with scenarios {
  with_session(sample, () => {
    cases: List<(List<Text>, Int?)> = [
      (["DEFAULT"], none),
      (["books"], 235),
      ([], 235),
      (["Default", "b"], 111),
    ]
    for (databases, code) in cases {
      expect ask("a", search_request("s", term("bowl"), SearchOptions { databases })).refusal()
        == code
    }

    expect hits("a", term("bowl"), "n".repeat(128)) == 3
    expect ask("a", search_request("n".repeat(129), term("bowl"))).refusal() == 128

    _ = ask("unnamed", init_request(options: "06c0"))
    expect ask("unnamed", search_request("s", term("bowl"))).refusal() == 22
    expect hits("unnamed", term("bowl")) == 3
    _ = ask("v2", init_request(versions: "06c0", options: "06c0"))
    expect hits("v2", term("bowl"), "s") == 3

    expect close_reason("b", init_request(options: "00") + search_request("s", term("bowl"))) == 6
    expect close_reason("c", search_request("s", term("bowl"))) == 6
  })
}

test "a result set can be reused and replaced, but only with leave" with scenarios {
  with_session(sample, () => {
    expect hits("a", term("bowl"), "bowls") == 3
    expect hits("a", combine(2, result_set("bowls"), term("gold")), "bowls") == 2

    keep = SearchOptions { may_replace: false }
    expect ask("a", search_request("bowls", term("ink"), keep)).refusal() == 21
    expect ask("a", search_request("copy", result_set("bowls"), keep)).hits() == 2

    // A search that fails leaves no set of its name, and the others as they were.
    failed = ask("a", search_request("bowls", term("bowl", [(1, 7)])))
    expect failed.hits() is none and failed.refusal() == 114 and failed.int(0x9a) == 3
    expect ask("a", search_request("default", result_set("bowls"))).refusal() == 30
    expect hits("a", result_set("copy")) == 2
  })
}

test "names that differ only in case are different sets" with scenarios {
  with_session(file_of_titles(["Bowl"]), () => {
    expect hits("a", term("bowl"), "Mine") == 1
    expect ask("a", present_request("mine", 1, 1)).refusal() == 30

    keep = SearchOptions { may_replace: false }
    expect ask("a", search_request("mine", term("jar"), keep)).hits() == 0
    expect titles_found(result_set("Mine")) == ["Bowl"]
  })
}

test "a session may have 256 result sets, and can still replace one" with scenarios {
  with_session(sample, () => {
    for n in 0..256 { expect hits("a", term("bowl"), "{n}") == 3 }
    expect ask("a", search_request("256", term("bowl"))).refusal() == 112
    expect hits("a", term("gold"), "0") == 1
  })
}

test "sessions that use the same name at once each keep their own set" with scenarios {
  with_server(sample, () => {
    words = ["gold", "silver", "bowl"]
    counts = simulate(only: [], () => tasks.map_index(3, i => {
      _ = ask("client-{i}", init_request())
      _ = hits("client-{i}", term(words[i]), "mine")
      hits("client-{i}", result_set("mine"))
    }))

    expect counts == [1, 2, 3]

    _ = ask("other", init_request())
    expect ask("other", search_request("default", result_set("mine"))).refusal() == 30
    expect close_reason("client-0", close_request()) == 0
    _ = ask("again", init_request())
    expect ask("again", search_request("default", result_set("mine"))).refusal() == 30
  })
}
