// A made-up club, which the page shows until someone pastes their own.
import ./ratings { Ratings }
import ./reading { Source }

const text: Str = embed "sample.csv"

pub fn source() -> Source { Source { text } }

pub fn table() -> Ratings {
  found = reading.read(source()) catch _ { panic("the sample is a table") }
  found.table
}
