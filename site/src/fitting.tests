import ./pastes { potters }

const goblet = potters[0]
const prince = potters[2]

test "the books of a series skip to where they differ, and other titles are only cut short" {
  expect shorten([goblet, prince, "Dune", "The Left Hand of Darkness"], 17)
    == ["…Goblet of Fire", "…Half-Blood Prin…", "Dune", "The Left Hand of…"]
  expect shorten([goblet, prince], 11) == ["…Goblet of…", "…Half-Bloo…"]
}

test "a series is told apart even if its capitals aren't kept the same" {
  expect shorten([goblet, "Harry Potter And The Cursed Child"], 15)
    == ["…Goblet of Fire", "…Cursed Child"]
}

test "a short difference keeps some of what came before it" {
  parts: List<Text> = [
    "Harry Potter and the Deathly Hallows, Part 1",
    "Harry Potter and the Deathly Hallows, Part 2",
  ]

  expect shorten(parts, 17) == ["Harry Potter an…1", "Harry Potter an…2"]
  expect shorten(parts + [goblet], 17)
    == ["Deathly Hallows…1", "Deathly Hallows…2", "…Goblet of Fire"]
}

test "one title may be the start of another, or have no spaces" {
  expect shorten(["The Princess Diaries", "The Princess Diaries 2"], 11)
    == ["…Diaries", "…Diaries 2"]
  expect shorten(["ハリー・ポッターと賢者の石", "ハリー・ポッターと秘密の部屋"], 11)
    == ["…賢者の石", "…秘密の部屋"]
}

test "spines that still match are numbered" {
  titles: List<Text> = [
    "The Sandman: Omnibus",
    "The Sandman: Overture",
    "Sin City Noir: Omnibus",
    "Sin City Noir: Rats",
  ]

  expect shorten(titles, 11) == ["…Omnibus", "…Overture", "…Omnib… (2)", "Sin Ci…Rats"]
}

test "a tag only shortens a title that could read like another, even one that isn't on it" {
  titles: List<Text> = [goblet, "The Left Hand of Darkness", prince]
  expect on_tag(titles, [1, 0], fit_of_tag(200.0)) == [
    TagTitle { text: "The Left Hand of Darkness", is_shortened: false },
    TagTitle { text: "Harr…Goblet of Fire", is_shortened: true },
  ]
}

const pieces: List<Text> = [
  "The Chronicles of ",
  "the chronicles of ",
  "Narnia",
  " ",
  "1",
  "é",
  "è",
  "e\u{301}",
  "本",
  "…",
  "👩‍🚀",
  "👩",
]

test "any titles get spines that fit, and that all differ" (spellings: List<List<u8>>) {
  letters = each(11, 17)
  titles = spellings.map(spelling => spelling.map(piece => pieces[piece % 12]).join(""))
  labels = shorten(titles, letters)
  expect labels.size == titles.size and Set.of(labels).size == titles.size
  expect labels.all(label => unicode.display_width(label) <= letters)
}
