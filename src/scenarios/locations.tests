// Locations, present and previous, are shown and searched only if they're marked public.
import server/scenarios
import ../catalogue_file { Line, file_of }
import ../client { combine, present_request, result_set, search_request, term }
import ../main { ask, expect_refused, hits, records_found, sample, titles_found, with_session }

fn previously(text: Str, attributes: [(Int, Int)] = []) -> List<u8> {
  term(text, [(1, 5001)] + attributes)
}

test "a confidential location changes no hit count" with scenarios {
  with_session(sample, () => {
    expect hits("a", term("vault", [(1, 5000)])) == 0
    expect hits("a", term("shelf 12")) == 0
    expect hits("a", term("v", [(5, 1)])) == 0
    expect hits("a", combine(2, term("bowl"), term("vault"))) == 3
  })
}

test "a confidential location may have a line break, since it's never shown" with scenarios {
  line_break = each("\n", "\u{2028}", "\u{2029}")
  with_session(file_of([Line { title: "Ring", location: "Vault{line_break}3" }]), () => {
    expect hits("a", term("ring")) == 1
    expect ask("a", present_request("default", 1, 1)).records() == ["Title: Ring\n"]
  })
}

test "two objects that look alike are two hits, wherever the second is kept" with scenarios {
  first = Line { title: "Coin", location: "Vault 1" }
  second = Line { title: "Coin", location: each<Text?>("Vault 1", "Vault 2", none) }
  with_session(file_of([first, second]), () => {
    expect hits("a", term("coin")) == 2
    expect ask("a", present_request("default", 1, 9)).records()
      == ["Title: Coin\n", "Title: Coin\n"]
  })
}

test "an object that has gone into storage shows only where it used to be" with scenarios {
  bowl = Line {
    title: "Bowl",
    location: each<Text?>("Vault 3", none),
    previous_location: "Gallery 5",
    previous_location_is_public: true,
  }

  with_session(file_of([bowl]), () => {
    expect records_found(term("gallery 5")) == ["Title: Bowl\nPreviously: Gallery 5\n"]
    expect records_found(term("vault")) == []
  })
}

test "a previous location that isn't marked public doesn't give away a store" with scenarios {
  previous = each("Vault 3, shelf 11", "Shelf 12, Vault 3")
  ring = Line { title: "Ring", location: "Vault 3, shelf 12", previous_location: previous }
  with_session(file_of([ring]), () => {
    expect records_found(term("ring")) == ["Title: Ring\n"]
    expect records_found(combine(1, term("vault"), previously("vault"))) == []
  })
}

const moved_objects = file_of([
  Line {
    title: "Bowl",
    location: "Gallery 2",
    location_is_public: true,
    previous_location: "Gallery 5",
    previous_location_is_public: true,
  },
  Line { title: "Jar", materials: "stoneware", location: "Gallery 5", location_is_public: true },
  Line {
    title: "Print",
    date: "1831",
    previous_location: "Gallery 2",
    previous_location_is_public: true,
  },
  Line {
    title: "Screen",
    location: "Gallery 5",
    location_is_public: true,
    previous_location: "東洋館",
    previous_location_is_public: true,
  },
  Line {
    title: "Vase",
    location: "東洋館",
    location_is_public: true,
    previous_location: "",
    previous_location_is_public: true,
  },
])

test "a record ends with its previous location, if it has one" with scenarios {
  with_session(moved_objects, () => {
    expect records_found(combine(1, term("gallery"), term("vase"))) == [
      "Title: Bowl\nLocation: Gallery 2\nPreviously: Gallery 5\n",
      "Title: Jar\nMaterials: stoneware\nLocation: Gallery 5\n",
      "Title: Print\nDate: 1831\nPreviously: Gallery 2\n",
      "Title: Screen\nLocation: Gallery 5\nPreviously: 東洋館\n",
      "Title: Vase\nLocation: 東洋館\n",
    ]
  })
}

test "a search of any field includes the previous location, and use 5000 doesn't" with scenarios {
  with_session(moved_objects, () => {
    expect titles_found(term("gallery 5", [(1, 5000)])) == ["Jar", "Screen"]
    expect titles_found(term("gallery 5", [(1, 1016)])) == ["Bowl", "Jar", "Screen"]
    expect titles_found(term("gallery 5")) == ["Bowl", "Jar", "Screen"]
    expect titles_found(term("previously")) == []
  })
}

test "use 5001 searches where an object used to be, as any other field is searched" with scenarios {
  with_session(moved_objects, () => {
    expect titles_found(previously("gallery 5")) == ["Bowl"]
    expect titles_found(previously("gall")) == []
    expect titles_found(previously("gall", [(5, 1)])) == ["Bowl", "Print"]
    expect titles_found(previously("東洋")) == ["Screen"]
  })
}

test "a search of previous locations can be saved and combined" with scenarios {
  with_session(moved_objects, () => {
    expect titles_found(previously("gallery"), "a") == ["Bowl", "Print"]
    expect titles_found(combine(2, result_set("a"), term("gallery", [(1, 5000)]))) == ["Print"]
    within_1800s = term("19th century", [(1, 30), (2, 104)])
    expect titles_found(combine(0, result_set("a"), within_1800s)) == ["Print"]
  })
}

test "use 5001 has no relation but equal, there's no use 5002, and the session goes on"
    with scenarios {
  with_session(moved_objects, () => {
    for (structure, code) in [
      (previously("gallery", [(2, 4)]), 117),
      (previously("gallery", [(2, 103)]), 117),
      (term("gallery", [(1, 5002)]), 114),
    ] {
      expect ask("a", search_request("s", structure)).refusal() == code
      expect titles_found(previously("gallery 2")) == ["Print"]
    }
  })
}

const register: List<Line> = [
  Line {
    title: "Bowl",
    location: "Gallery 2",
    location_is_public: true,
    previous_location: "Vault 3, shelf 12",
  },
  Line {
    title: "Cup",
    location: "Vault 4",
    previous_location: "Gallery 2",
    previous_location_is_public: true,
  },
  Line { title: "Jar", previous_location: "Gallery 2", previous_location_is_public: false },
  Line { title: "Ring", location: "Vault 3, shelf 12", previous_location: "Vault 3, shelf 11" },
  Line { title: "Vase", previous_location_is_public: true },
]

test "a register's export loads as it is, and shows only what's marked public" with scenarios {
  with_session(file_of(register), () => {
    expect ["bowl", "cup", "jar", "ring", "vase"].flat_map(word => records_found(term(word))) == [
      "Title: Bowl\nLocation: Gallery 2\n",
      "Title: Cup\nPreviously: Gallery 2\n",
      "Title: Jar\n",
      "Title: Ring\n",
      "Title: Vase\n",
    ]
    expect titles_found(previously("vault")) == [] and titles_found(term("vault")) == []
    expect titles_found(previously("gallery")) == ["Cup"]
    expect titles_found(term("gallery")) == ["Bowl", "Cup"]
  })
}

test "that export is refused if a store is marked public" with scenarios {
  bowl = Line { ..register[0], previous_location_is_public: true }
  expect_refused(
    file_of([bowl] + register[1..]),
    "line 1 of the catalogue: its previous_location is public, but confidential on line 4",
  )
}

test "that export is refused if a mark is mistyped" with scenarios {
  mistyped = each(
    `{"title": "Vase", "previous_location_is_public": "yes"}`,
    `{"title": "Vase", "previous_location_is_public": null}`,
  )
  expect_refused(
    "{file_of(register[..4])}\n{mistyped}",
    "line 5 of the catalogue: it isn't a JSON object",
  )
}
