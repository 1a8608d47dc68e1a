import ./draws { Draws }
import ./exclusions { Exclusion, Pairing }
import ./family { Source }

const people: Str = "people: Al, Zoë, Mary-Jo O'Neil, 李雷, Bartholomew\n"

fn family_of(text: Str) -> Family { family.parse([Source { name: "f", text }]) }

fn sample() -> Family { family_of("year: 2027\n{people}") }

fn papers_of(number: Int) -> List<Paper> {
  for_draw(sample(), Draws.of(sample().rules()).pick(number), number, 44)
}

test "a slip names its giver, its recipient and nobody else" {
  expect slip(sample(), 0, 4) == Paper {
    path: "slips/Al.txt",
    text: "Gift exchange 2027\n\nAl, you are giving a present to Bartholomew.   \n\nKeep it a secret!\n",
  }
}

test "the files' names and sizes are the same for every draw" {
  expect papers_of(each(2..=44)).map(paper => (paper.path, paper.text.size))
    == papers_of(1).map(paper => (paper.path, paper.text.size))
}

test "next year, the record excludes just the pairings that were drawn" {
  number = each(1..=44)
  draw = Draws.of(sample().rules()).pick(number)
  next = family_of("year: 2028\n{people}{papers_of(number)[5].text}")
  expect next.strangers.is_empty()
  expect next.exclusions
    == List.filled_by(5, giver => Exclusion.repeat(2027, Pairing { giver, recipient: draw[giver] }))
}
