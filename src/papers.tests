import ./draws { Draws }
import ./family { Source }
import ./helpers { family_of, old_gifts_of, repeat }
import ./organizer { FamilySize, shuffled }

const people: Str = "people: Al, Zoë, Mary-Jo O'Neil, 李雷, Bartholomew\n"

fn sample() -> Family { family_of("year: 2027\n{people}") }

fn papers_of(number: Int) -> List<Paper> {
  for_draw(sample(), Draws.of(sample().rules()).pick(number), number, 44)
}

test "a slip names its giver, its recipient and nobody else" {
  expect slip(sample(), 0, 4) == Paper {
    path: "slips/Al.txt",
    text: "Gift exchange 2027\n\nAl, you are giving a present to Bartholomew.   \n\nKeep it a secret!\n",
  }
}

test "a slip has its recipient's wishes directly below their name, and nobody else's" {
  group = family_of(
    "year: 2027\npeople: Ann, Bob, Zoë\nwish: ANN: a warm scarf\nwish: Bob: tea\nwish: ann: Dune #2, in paperback"
  )
  gift = "Gift exchange 2027\n\nBob, you are giving a present to"
  wishes = "Ann would like: a warm scarf\nAnn would like: Dune #2, in paperback\n"
  expect slip(group, 1, 0).text == "{gift} Ann. \n{wishes}\nKeep it a secret!\n"
  expect slip(group, 1, 0, :to_leaver).text
    == "{gift} Ann. \n{wishes}\nThis has changed, so throw your last slip away.\nKeep it a secret!\n"
  expect slip(group, 1, 2).text == "{gift} Zoë.\n\nKeep it a secret!{" ".repeat(wishes.size)}\n"
}

test "the files' names and sizes are the same for every draw" {
  expect papers_of(each(2..=44)).map(paper => (paper.path, paper.text.size))
    == papers_of(1).map(paper => (paper.path, paper.text.size))
}

test "next year, the record excludes just the pairings that were drawn" {
  number = each(1..=44)
  draw = Draws.of(sample().rules()).pick(number)
  next = family_of("year: 2028\n{people}{papers_of(number)[5].text}")
  expect next.doubts.strangers.is_empty() and next.doubts.missing_gifts.is_empty()
  expect next.exclusions == List.filled_by(5, giver => repeat(2027, giver, draw[giver]))
}

// Passes the record in with next year's file, which lists the same people in the opposite order.
fn expect_record_reads_back(group: Family, draw: [Int]) {
  listing = "year: {group.year + 1}\npeople: {group.names.reversed().join(", ")}"
  next = family.parse([
    Source { name: "family", text: listing },
    Source { name: "record", text: for_draw(group, draw, 1, 1)[draw.size].text },
  ])
  last = draw.size - 1
  expect next.doubts.strangers.is_empty() and next.doubts.missing_gifts.is_empty()
  expect next.exclusions
    == List.filled_by(draw.size, giver => repeat(group.year, last - giver, last - draw[giver]))
}

test "any family's record reads back next year" (seed: u32, size: FamilySize, order: u32) {
  expect_record_reads_back(
    organizer.make_up(seed, size, max_pairings: 0).meant,
    shuffled(size, order),
  )
}

test "a record reads back with any name that's accepted" (name: Text) {
  group = family_of("year: 2027\npeople: Al, Bo, {name}") catch _ { return }
  expect_record_reads_back(group, List.filled_by(group.size(), giver => (giver + 1) % group.size()))
}

test "no family's file sizes depend on the draw or its number" (
  seed: u32,
  size: FamilySize,
  order: u16,
) {
  group = organizer.make_up(seed, size, max_pairings: 0).meant
  one = for_draw(group, shuffled(size, 0), 1, 100_000)
  other = for_draw(group, shuffled(size, order), Int(order) + 1, 100_000)
  expect one.map(paper => (paper.path, paper.text.size))
    == other.map(paper => (paper.path, paper.text.size))
}

test "a redraw's slip says whether it has changed, and doesn't name the old recipient" {
  opening = "Gift exchange 2027\n\nAl, you are giving a present to Mary-Jo O'Neil."
  expect slip(sample(), 0, 2, :to_member(2)).text
    == "{opening}         \n\nThis is the same as on your last slip.\nKeep it a secret!\n"
  expect slip(sample(), 0, 2, each(OldGift.to_member(1), OldGift.to_leaver)).text
    == "{opening}\n\nThis has changed, so throw your last slip away.\nKeep it a secret!\n"
  expect slip(sample(), 0, 2, :newcomer).text
    == "{opening}\n\nIf you have an earlier slip for 2027, throw it away.\nKeep it a secret!\n"
}

test "no redraw's file sizes depend on either draw, or on whose gift changed" (
  seed: u32,
  size: FamilySize,
  before: u16,
  after: u16,
) {
  group = organizer.make_up(seed, size, max_pairings: 0).meant
  same = old_gifts_of(size, shuffled(size, 0))
  old_gifts = old_gifts_of(size, shuffled(size + 1, before))
  one = for_draw(group, shuffled(size, 0), 1, 100_000, same)
  other = for_draw(group, shuffled(size, after), Int(after) + 1, 100_000, old_gifts)
  expect one.map(paper => (paper.path, paper.text.size))
    == other.map(paper => (paper.path, paper.text.size))
}
