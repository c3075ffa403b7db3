// Writes catalogue files for the tests. A line that this can't express, such as one with a field of
// the wrong type, is written out whole in its test.
import json { Json }

// A field that's none is left out of the line. This isn't the server's own type, so a slip in that
// one's names or defaults can't cancel itself out.
pub data Line is Json {
  title: Text,
  maker: Text? = none,
  date: Text? = none,
  earliest_year: Int? = none,
  latest_year: Int? = none,
  materials: Text? = none,
  location: Text? = none,
  location_is_public: Bool? = none,
  previous_location: Text? = none,
  previous_location_is_public: Bool? = none,
}

pub fn Line.json(self) -> Text { json.encode(self) }

pub fn file_of(lines: [Line]) -> Text { lines.map(line => line.json()).join("\n") }

pub fn file_of_titles(titles: [Text]) -> Text { file_of(titles.map(title => Line { title })) }
