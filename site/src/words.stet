// What the page says about a tree. The same rules grow both trees, and only the words differ.
import ./gaps { Measure }
import ./joins { Join }
import ./offsets { Offset }
import ./ratings { Scale }
import ./tree { Tree }

pub table Subject | one: Str | many: Str | other: Str | others: Str | favorite: Str | higher: Str
    | lower: Str {
  members | "member" | "members" | "book"   | "books"   | "Favorite"    | "Rated higher than the rest" | "Rated lower than the rest"
  books   | "book"   | "books"   | "member" | "members" | "Biggest fan" | "Their fans"                 | "Their critics"
}

pub const allowance = "Allowance was made for harsh and generous raters."

// Why two branches are joined by a rope.
fn lack(subject: Subject, measure: Measure) -> Text {
  match measure {
    :as_written => "no {subject.other} in common"
    :allowing => "too few {subject.others} in common"
  }
}

// An average, which is in hundredths, to one decimal place.
pub fn average(total: Int, count: Int) -> Text {
  (F64(ratings.rounded(total, count * 10)) / 10.0).to_fixed(1)
}

// A guess is never shown above the highest rating that the club has used.
pub fn guess(hundredths: Int, scale: Scale) -> Text {
  shown = min(10 * ratings.rounded(hundredths, 10), scale.highest)
  "A guess of {if shown % 10 == 0 { average(shown, 1) } else { two_places(shown) }}"
}

// A distance such as "0.82 stars".
pub fn distance(hundredths: Int, scale: Scale) -> Text { "{two_places(hundredths)} {scale.unit()}" }

fn two_places(hundredths: Int) -> Text { (F64(hundredths) / 100.0).to_fixed(2) }

// How someone marks, such as "2.25 lower". It's the size that's rounded, so that two members are
// told the same amount about each other.
pub fn describe_offset(offset: Offset) -> Text {
  size = ratings.rounded(offset.total.abs(), offset.shared)
  if size == 0 { return "the same" }
  "{two_places(size)} {if offset.total > 0 { "higher" } else { "lower" }}"
}

// Says what a saw at this height does.
pub fn describe_cut(
  tree: Tree,
  height: Int,
  scale: Scale,
  subject: Subject,
  measure: Measure,
) -> Text {
  sawn = tree.forks.filter(fork => fork.height > height)
  if sawn.is_empty() {
    return "Nothing is parted, so all the {subject.many} fall together."
  }

  if sawn.size == tree.forks.size { return "Every {subject.one} falls alone." }
  if sawn.all(fork => fork.gap.shared == 0) {
    return "Only branches with {lack(subject, measure)} are parted."
  }

  "Branches are parted if their ratings differ by more than {distance(height, scale)} on average."
}

pub const too_few_in_common =
  "Has too few books in common with anyone. It takes three to tell how harshly someone marks."

// Says why nothing sets a basket apart.
pub fn explain_no_label(size: Int, everyone: Int, subject: Subject) -> Text {
  if size == 1 { return "One of a kind. A label needs two {subject.many}." }
  if size == everyone {
    return "With no other basket, there's nothing to be set apart from."
  }

  "No {subject.other} sets them apart. That takes two ratings here that stand out from the rest."
}

pub fn describe_join(
  join: Join,
  names: [Text],
  scale: Scale,
  subject: Subject,
  measure: Measure,
) -> Text {
  sides = "{name_a_few(join.left, names)} + {name_a_few(join.right, names)}"
  gap = join.fork.gap
  apart = gap.average() else return "{sides}: {lack(subject, measure)}, so they're only tied on."
  "{sides}: {distance(apart, scale)} apart, over {gap.shared.with_noun("pair", "pairs")} of ratings."
}

fn name_a_few(members: [Int], names: [Text]) -> Text {
  match members {
    [a, b] => "{names[a]} and {names[b]}"
    [a, b, c] => "{names[a]}, {names[b]} and {names[c]}"
    [a, b, ..] => "{names[a]}, {names[b]} and {members.size - 2} more"
    else => names[members[0]]
  }
}
