// Fetching records by Present or with a Search, within the sizes that were agreed.
import server/scenarios { write_bytes }
import ../catalogue_file { Line, file_of }
import ../client { Node, SearchOptions, hex, init_request, present_request, search_request, term }
import ../main {
  ask, close_reason, hits, sample, summary, titles_found, titles_of_sizes, with_server,
  with_session,
}

test "Present sends plain-text records, with no confidential location" with scenarios {
  with_session(sample, () => {
    _ = hits("a", term("bowl"), "1")
    expect ask("a", present_request("1", 1, 9)).records() == [
      "Title: Blue and white bowl\nMaker: Jingdezhen kilns\nDate: c. 1720\n"
        + "Materials: porcelain, cobalt\nLocation: Gallery 2\n",
      "Title: Offering bowl\nMaterials: gold\n",
      "Title: Sugar bowl\nMaker: Hester Bateman\nDate: 1784\nMaterials: silver\n",
    ]

    reply = write_bytes("a", hex("b8 14 9f1f0131 9e0102 9d0101 9f68072a8648ce130565"), 1s)
    header = "b94e 980101 990103 9b0100 bc43 3041 8007 44656661756c74"
    external = "a136 a134 2832 0607 2a8648ce130565 a027 1b25"
    expect reply.bytes() == hex(header + external) + "Title: Offering bowl\nMaterials: gold\n".bytes
  })
}

test "Present stops at the preferred size, and a large record has to be asked for alone"
    with scenarios {
  with_server(titles_of_sizes([150, 150, 150, 600, 2000, 10]), () => {
    _ = ask("a", init_request(500, 1000))
    _ = hits("a", term("pot"), "s")
    expect summary(ask("a", present_request("s", 1, 6))) == "1, 2; next 3; status 2"
    expect summary(ask("a", present_request("s", 3, 4)))
      == "3, diagnostic 16, diagnostic 17, 6; next 0; status 0"
    expect summary(ask("a", present_request("s", 4, 1))) == "4; next 5; status 0"
    expect summary(ask("a", present_request("s", 5, 1))) == "diagnostic 17; next 6; status 0"
    expect summary(ask("a", present_request("s", 2, 0))) == "; next 2; status 0"
    expect summary(ask("a", present_request("s", 6, Int.max_value()))) == "6; next 0; status 0"
  })
}

test "a response that's full of diagnostics still says that it stopped early" with scenarios {
  with_server(titles_of_sizes([300; 9]), () => {
    _ = ask("a", init_request(256, 256))
    _ = hits("a", term("pot"), "s")
    reply = ask("a", present_request("s", 1, 9))
    expect reply.records().size == 7 and reply.int(0x99) == 8 and reply.int(0x9b) == 2
  })
}

test "a Present that can't be served gets a diagnostic, and the session goes on" with scenarios {
  with_session(sample, () => {
    _ = hits("a", term("bowl"), "s")
    expect summary(ask("a", present_request("t", 1, 1))) == "; next 0; status 5"
    expect ask("a", present_request("t", 1, 1)).refusal() == 30
    for (start, count) in [(0, 1), (4, 1), (1, -1), (Int.min_value(), 1), (Int.max_value(), 9)] {
      expect ask("a", present_request("s", start, count)).refusal() == 13
    }

    marc = "9f68 07 2a8648ce13050a"
    for (extra, code) in [
      (marc, 239),
      ("b303 800158", 25),
      ("b302 a100", 26),
      ("bf815100", 244),
      ("bf815400", 243),
    ] {
      expect ask("a", present_request("s", 1, 1, hex(extra))).refusal() == code
    }

    expect ask("a", present_request("s", 1, 3, hex("b303 800142"))).records().size == 3
    _ = ask("b", init_request())
    expect ask("b", present_request("s", 1, 1)).refusal() == 30
    expect close_reason("c", init_request(options: "0780") + present_request("s", 1, 1)) == 6
  })
}

fn search_pots(bounds: (Int, Int, Int), extra: Str = "") -> Node {
  ask("a", search_request("s", term("pot"), SearchOptions { bounds, extra: hex(extra) }))
}

test "a Search sends all of a small set, some of a medium one and none of a large one"
    with scenarios {
  with_session(titles_of_sizes([9, 9, 9]), () => {
    expect summary(search_pots((3, 4, 1))) == "1, 2, 3; next 0; status 0"
    expect summary(search_pots((2, 4, 2))) == "1, 2; next 3; status 0"
    expect summary(search_pots((2, 4, 9))) == "1, 2, 3; next 0; status 0"
    expect summary(search_pots((2, 3, 2))) == "; next 1; status 0"
    expect summary(search_pots((-1, 9, -1))) == "; next 1; status 0"

    nothing = ask("a", search_request("s", term("pan"), SearchOptions { bounds: (3, 4, 1) }))
    expect nothing.hits() == 0 and summary(nothing) == "; next 0; status 0"
  })
}

test "a Search never uses the exceptional size, even for one record" with scenarios {
  with_server(titles_of_sizes([600, 150, 150, 150]), () => {
    _ = ask("a", init_request(500, 1000))
    expect summary(search_pots((0, 9, 1))) == "diagnostic 16; next 2; status 0"
    expect summary(search_pots((9, 10, 0))) == "diagnostic 16, 2, 3; next 4; status 2"
  })
}

test "a Search saves its set even if the records can't be sent in the form it asks for"
    with scenarios {
  with_session(titles_of_sizes([9, 9, 9]), () => {
    odd_small_set = "bf6403 800158"
    expect search_pots((2, 4, 2), odd_small_set).records().size == 2

    refused = search_pots((3, 4, 2), odd_small_set)
    expect refused.hits() == 3 and refused.refusal() == 25
    expect summary(refused) == "; next 1; status 5"

    odd_medium_set = "bf6503 800158"
    expect search_pots((3, 4, 2), odd_medium_set).records().size == 3
    expect search_pots((2, 4, 2), odd_medium_set).refusal() == 25
    expect search_pots((2, 4, 0), odd_medium_set).refusal() is none
    expect ask("a", present_request("s", 1, 3)).records().size == 3
  })
}

test "titles are ordered as they're spelled, whatever the file's order" with scenarios {
  titles: List<Text> = ["'Alam", "Zebra", "ʿAlam", "パン", "ｶﾞﾗｽ"]
  lines = titles.map(title => Line { title, materials: "oak" })
  with_session(file_of(each(lines, lines.reversed(), lines[2..] + lines[..2])), () => {
    expect titles_found(term("oak")) == titles
  })
}
