// Fits titles onto spines and tags, so that the books of a series can still be told apart.
import unicode

// In pixels: a usual letter of the font that loom.css gives a spine, and the bands at its two ends.
const spine_letter = 7.0
const spine_bands = 14.0

pub fn letters_on_spine(length: F64) -> Int {
  ((length - spine_bands) / spine_letter).to_int_clamped(4, 40)
}

// These repeat tags.css. The sizes are in pixels, and the padding is that of both sides.
pub table TagStyle | font_size: F64 | padding: F64 | lines_per_title: F64 {
  wide             | 15.0           | 16.0         | 1.0
  narrow           | 10.0           | 4.0          | 2.0
}

const narrowest_wide_tag = 120.0

// What's on a tag's line, in ems. No letter is much wider than one.
const mark_width = 1.1
const ellipsis_width = 1.0
const usual_letter_width = 0.58

// How much of a title a tag has room for: `usual` letters, and `sure` of even the widest.
pub data TagFit { style: TagStyle, usual: Int, sure: Int }

pub fn fit_of_tag(room: F64) -> TagFit {
  style: TagStyle = if room < narrowest_wide_tag { :narrow } else { :wide }
  ems = (room - style.padding) / style.font_size
  TagFit {
    style,
    usual: ((style.lines_per_title * ems - mark_width) / usual_letter_width).to_int_clamped(
      8,
      1000,
    ),
    sure: (ems - (mark_width + ellipsis_width)).to_int_clamped(0, 1000),
  }
}

pub data TagTitle { text: Text, is_shortened: Bool }

// Returns the titles of a tag's books. The styles cut a title wherever its room ends. If that might
// leave it reading like another, it's shortened here, and the styles show all of what's left.
pub fn on_tag(titles: [Text], books: [Int], fit: TagFit) -> List<TagTitle> {
  is_alike = books.map(book => has_lookalike(titles, book, fit.sure))

  // How one title is shortened depends on all the others, so that's done once for the whole tag.
  shortened = if is_alike.has(true) { shorten(titles, fit.usual) } else { List<Text>() }
  List.filled_by(books.size, i => TagTitle {
    text: if is_alike[i] { shortened[books[i]] } else { titles[books[i]] },
    is_shortened: is_alike[i],
  })
}

// Returns each title in at most `letters` columns, with no two the same.
pub fn shorten(titles: [Text], letters: Int) -> List<Text> {
  var taken = Set<Text>(), labels = List<Text>()
  for wanted in tell_apart(titles, letters, 0, 0) {
    // Two series can be left with the same words, and some differences can't be seen.
    var label = wanted, number = 1
    while taken.has(label) {
      number += 1
      ending = " ({number})"
      label = unicode.truncate(wanted, letters - ending.size) + ending
    }

    taken.add(label)
    labels.push(label)
  }

  labels
}

// Whether another title begins with the same `letters` columns as the one at `place`.
fn has_lookalike(titles: [Text], place: Int, letters: Int) -> Bool {
  opening = unicode.truncate(titles[place], letters, ellipsis: "").lower_ascii()
  titles.count(title => title.lower_ascii().starts_with(opening)) > 1
}

// Shows each title from the byte at `start`. Those that still read the same skip further.
fn tell_apart(titles: [Text], letters: Int, lead_in: Int, start: Int) -> List<Text> {
  var labels = titles.map(title => abridge(title, letters, lead_in, start))
  var lookalikes = Map<Text, List<Int>>()
  for place, label in labels {
    lookalikes.get_or_insert(label.lower_ascii(), []).push(place)
  }

  for _, places in lookalikes {
    if places.size == 1 { continue }
    series = places.map(place => titles[place])
    next = parting(series, letters, start)
    if next <= start { continue }
    for i, label in tell_apart(series, letters, start, next) { labels[places[i]] = label }
  }

  labels
}

// Where some titles begin to differ. That's the start of a word, unless a spine that began there
// would end too soon to show the difference.
fn parting(titles: [Text], letters: Int, start: Int) -> Int {
  lowered = titles.map(title => title.lower_ascii())
  first = lowered[0]
  var same = 0
  while lowered.all(title => same < title.size and title[same] == first[same]) { same += 1 }
  letter = lowered.map(title => unicode.grapheme_start(title, same)).min() else 0
  word = first[..letter].find_last(' ').map(space => space + 1) else 0
  is_in_view = word > start and unicode.display_width(first[word..letter]) < letters - 3
  if is_in_view { word } else { letter }
}

// Any room that's left goes to the words from `lead_in`, as in "Wheel of Time B…2".
fn abridge(title: Str, letters: Int, lead_in: Int, start: Int) -> Text {
  if start == 0 or unicode.display_width(title) <= letters {
    return unicode.truncate(title, letters)
  }

  ending = unicode.truncate(title[start..], letters - 1)
  room = letters - 1 - unicode.display_width(ending)

  // A letter or two would only be noise.
  opening = if room < 4 { "" } else { unicode.truncate(title[lead_in..start], room, ellipsis: "") }
  "{opening.trim()}…{ending}"
}
