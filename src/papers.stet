// Words the files that a draw leaves: a slip for each giver, and a record for next year.
//
// A listing of the folder shows each file's size, so no size depends on who drew whom.
import ./family { Family }

pub data Paper { path: Text, text: Text }

pub fn slip(group: Family, giver: Int, recipient: Int) -> Paper {
  name = group.names[recipient]
  longest = group.names.map(each => each.size).max() else never
  padding = " ".repeat(longest - name.size)
  Paper {
    path: "slips/{group.names[giver]}.txt",
    text: """
      Gift exchange {group.year}

      {group.names[giver]}, you are giving a present to {name}.{padding}

      Keep it a secret!

      """,
  }
}

// The record has the form of a family's file, so that it can be passed in next year.
fn record(group: Family, draw: [Int], number: Int, count: Int) -> Paper {
  var text = "# This file gives away the whole draw. Keep it unread, and pass it in next year.\n"
  text.add("# Draw number {number.zero_pad("{count}".size)} of {count}\n")
  for giver, recipient in draw {
    text.add("{group.year}: {group.names[giver]} -> {group.names[recipient]}\n")
  }

  Paper { path: "record.txt", text }
}

// `draw` is the one with this number, out of `count`.
pub fn for_draw(group: Family, draw: [Int], number: Int, count: Int) -> List<Paper> {
  // Each giver gets the slip for their own recipient. The one other paper is the record.
  claim result.size == draw.size + 1
  claim every giver, recipient in draw { result[giver] == slip(group, giver, recipient) }

  var papers = List<Paper>()
  for giver, recipient in draw { papers.push(slip(group, giver, recipient)) }
  papers.push(record(group, draw, number, count))
  papers
}
