test "a link gives back what was packed" (source: Source) { expect unpack(pack(source)) == source }

const awkward: List<Text> = [",", ";", "|", "\"", " ", "4", "a"]

test "odd names are shared as they are, and only refused if they end in a separator" (
  spellings: [List<u8>; 4],
  has_second: Bool,
) {
  names = spellings.map(spelling => spelling.map(letter => awkward[letter % 7]).join(""))
  var writer = csv.Writer.for_programs(each(',', '\t', ';', '|'))
  writer.write_row(["", names[0], names[1]])
  writer.write_row([names[2], "4,5", "DNF"])
  writer.write_row([names[3], "", if has_second { "2" } else { "" }])
  pasted = Source { text: writer.take_text() }
  table = reading.try_read(pasted)?.table else return
  is_awkward = table.row_names.any(name => name.bytes.last() is some(',' | ';' | '|'))
  shared = with_only_ratings(pasted)
  expect if shared is some(source) { reading.try_read(source)?.table == table } else { is_awkward }
}
