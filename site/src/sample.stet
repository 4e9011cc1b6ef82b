// A made-up club, which the page shows until someone pastes their own.
import ./reading { Source }

const text: Str = embed "sample.csv"

pub fn source() -> Source { Source { text } }
