// A made-up club, which the page shows until someone pastes their own.
import ./reading { Source }
import ./sheet { Sheet }

const text: Str = embed "sample.csv"

pub fn source() -> Source { Source { text } }

pub fn read() -> Sheet {
  found = reading.read(source()) catch _ { panic("the sample is a table") }
  found.sheet
}
