// Packs a club's ratings into the end of a link, after the #, which browsers send to no server.
import codec
import csv
import format
import json { Json }
import ./ratings { show }
import ./reading { Source }
import ./sheet { Sheet }

const prefix = "club="

// How the sender had the page: which tree was in view, the height of each saw, and the switch. A
// saw that has no height is at its first cut. Older links don't have the switch.
pub data Settings { is_turned: Bool, members: Int?, books: Int?, is_allowing: Bool = false }
pub Settings is Json

// The oldest links have just the fields of a source. The next added only the saws, which is why the
// settings are still written as "cuts".
pub data Link { source: format.Flat<Source>, settings: Settings? = none }
pub Link is Json { settings as "cuts" }

pub fn pack(source: Source, settings: Settings? = none) -> Text {
  prefix + codec.base64_url(json.encode(Link { source: format.Flat(source), settings }))
}

pub fn is_packed(fragment: Str) -> Bool { fragment.starts_with(prefix) }

pub fn unpack(fragment: Str) -> Link? {
  bytes = try codec.from_base64(try fragment.strip_prefix(prefix))
  json.try_decode<Link>(try bytes.utf8())
}

// Writes a paste afresh, with only its names, ratings and DNF marks. The other cells may be
// private, as addresses and notes are. The choices of how to read it are kept, so that whoever gets
// it can change them.
pub fn without_notes(source: Source) -> Source? {
  pasted = try reading.try_read(Source { text: source.text })

  // Commas are the easiest to edit, but names that end in punctuation can be misread with any mark.
  marks: [csv.Separator; 4] = [',', '\t', ';', '|']
  mark = try marks.first_where(
    mark => reading.try_read(Source { text: written(pasted, mark) }) == pasted
  )
  Source { ..source, text: written(pasted, mark) }
}

fn written(pasted: Sheet, mark: csv.Separator) -> Text {
  table = pasted.table
  var writer = csv.Writer.for_programs(mark, line_ending: :lf)
  writer.write_row(["Name"] + table.column_names)
  for index, row in table.rows {
    cells: List<Text> = List.filled_by(row.size, column => match row[column] {
      some(rating) => show(rating)
      none if pasted.dnf[index][column] => "DNF"
      none => ""
    })

    writer.write_row([table.row_names[index]] + cells)
  }

  writer.take_text()
}
