import ./tables { Club, lines_spelled, rating_or, text_of }

test "a link gives back what was packed" (source: Source, settings: Settings?) {
  link = unpack(pack(source, settings)) else panic("it wasn't read")
  expect link.source.value == source and link.settings == settings
}

table Note | pasted: Str             | shared: Str {
  nothing  | ""                      | ""
  capitals | "DNF"                   | "DNF"
  small    | "dnf"                   | "DNF"
  loan     | "on loan"               | ""
  reason   | "DNF after the funeral" | ""
}

test "a link has the names, titles, ratings and DNF marks, and no other cell" (
  club: Club,
  notes: [Note; 7],
) {
  table = club.table()
  if table.given().is_empty() { return }
  pasted = lines_spelled(table, "secret", (cell, member, book) => {
    rating_or(cell, notes[(member + book) % 7].pasted)
  })

  due = lines_spelled(table, "Name", (cell, member, book) => {
    rating_or(cell, notes[(member + book) % 7].shared)
  })

  expect without_notes(Source { text: text_of(pasted, ",") })
    == Source { text: text_of(due, ",") + "\n" }
}

const awkward: List<Text> = [",", ";", "|", "\"", " ", "4", "a"]

test "odd names are shared as they are, and only refused if they end in a separator" (
  spellings: [List<u8>; 4],
  has_second: Bool,
) {
  names = spellings.map(spelling => spelling.map(letter => awkward[letter % 7]).join(""))
  var writer = csv.Writer.for_programs(each(',', '\t', ';', '|'))
  writer.write_row(["", names[0], names[1]])
  writer.write_row([names[2], "4,5", "DNF"])
  writer.write_row([names[3], "", if has_second { "2" } else { "" }])
  pasted = Source { text: writer.take_text() }
  found = reading.try_read(pasted) else return
  is_awkward = found.table.row_names.any(name => name.bytes.last() is some(',' | ';' | '|'))
  shared = without_notes(pasted)
  expect if shared is some(source) { reading.try_read(source) == found } else { is_awkward }
}
