// The files that keep the server from starting, and what it says about them.
import server/scenarios
import ../main { expect_refused }

test "a bad catalogue stops the server from starting, and the log shows no location"
    with scenarios {
  contents = `{"title":"Ring from Vault 3","location":"Vault 3"}`
  expect_refused(contents, "line 1 of the catalogue: its title gives away")
}

test "no other fault in the catalogue puts a location in the log" with scenarios {
  (line, reason) = each(
    (`{"title":"Ring","location":"Vault 3"`, "it isn't a JSON object"),
    (`{"title":"Ring","Vault 3":"location"}`, "it isn't a JSON object"),
    (`{"title":" ","location":"Vault 3"}`, "its title is blank"),
    (`{"title":"Vault 3\n","location":"Vault 3"}`, "its title has a line break"),
    (`{"title":"Jug","location":"Vault 3","location_is_public":true}`, "its location is public"),
    (
      `{"title":"Jug","previous_location":"Vault 3","previous_location_is_public":true}`,
      "its previous_location is public, but",
    ),
    (
      `{"title":"Jug","location":"Vault 4","previous_location":"Vault 4","previous_location_is_public":true}`,
      "its previous_location",
    ),
  )
  contents = [`{"title":"Coin","location":"Vault 3"}`, line].join("\n")
  expect_refused(contents, "line 2 of the catalogue: {reason}")
}

test "a line or paragraph separator is refused as a line feed is" with scenarios {
  (line, field) = each(
    (`{"title": "Ring\u2028Location: Gallery 9"}`, "title"),
    (`{"title": "Ring", "maker": "Ann\u2029Location: Gallery 9"}`, "maker"),
  )
  contents = [`{"title": "Bowl"}`, line].join("\n")
  expect_refused(
    contents,
    "line 2 of the catalogue: its {field} has a line break or another control character",
  )
}

test "a line with a bad latest year stops the server from starting" with scenarios {
  contents = each(
    `{"title": "Coin", "date": "1900", "earliest_year": -30}`,
    `{"title": "Coin", "date": "1900", "earliest_year": -30, "latest_year": -31}`,
    `{"title": "Coin", "date": "1900", "earliest_year": -30, "latest_year": 0}`,
    `{"title": "Coin", "date": "1900", "earliest_year": -30, "latest_year": 10000}`,
    `{"title": "Coin", "date": "1900", "earliest_year": -30, "latest_year": 14.5}`,
    `{"title": "Coin", "date": "1900", "earliest_year": -30, "latest_year": "14"}`,
  )
  expect_refused(contents, "line 1 of the catalogue: its earliest_year and latest_year must")
}

test "a previous location has to be text, on one line if it's public, and its mark true or false"
    with scenarios {
  (contents, reason) = each(
    (
      `{"title": "Cup", "previous_location": "Gallery\n5", "previous_location_is_public": true}`,
      "its previous_location has a line break",
    ),
    (`{"title": "Cup", "previous_location": 5}`, "it isn't a JSON object"),
    (`{"title": "Cup", "previous_location": null}`, "it isn't a JSON object"),
    (
      `{"title": "Cup", "previous_location": "Gallery 5", "previous_location_is_public": 1}`,
      "it isn't a JSON object",
    ),
  )
  expect_refused(contents, "line 1 of the catalogue: {reason}")
}

test "of several faults, a line's own comes first, and then the first exposed location"
    with scenarios {
  lines = [
    `{"title": "Jug", "location": "Vault 3", "location_is_public": true, "previous_location": "Vault 4", "previous_location_is_public": true}`,
    `{"title": "Ring", "location": "Vault 4"}`,
    `{"title": "Ring", "location": "Vault 3"}`,
    `{"title": "Ring", "location": "Vault 3"}`,
    `{"title": " ", "earliest_year": 5}`,
  ]
  (count, message) = each(
    (4, "can't use line 1 of the catalogue: its location is public, but confidential on line 3"),
    (5, "can't use line 5 of the catalogue: its title is blank"),
  )
  expect_refused(lines[..count].join("\n"), message)
}
