// What the public may know about a museum object.
import ./dates
import ./span { Span }

pub table Field     | label: Str {
  title             | "Title"
  maker             | "Maker"
  date              | "Date"
  materials         | "Materials"
  location          | "Location"
  previous_location | "Previously"
}

// A field that isn't known is empty, and so is either location unless it's marked public.
pub data Object {
  title: Text,
  maker: Text,
  date: Text,
  materials: Text,
  location: Text,
  previous_location: Text = "",
  years: Span? = none,  // only if the file gives them
}

pub fn Object.field(self, field: Field) -> Str {
  match field {
    :title => @title
    :maker => @maker
    :date => @date
    :materials => @materials
    :location => @location
    :previous_location => @previous_location
  }
}

// The years that a search by period goes by.
pub fn Object.span(self) -> Span? { @years else dates.read(@date) }
