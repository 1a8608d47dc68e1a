// Words the files that a draw leaves: a slip for each giver, and a record for next year.
//
// A listing of the folder shows each file's size, so no size depends on who drew whom.
import ./family { Family, Source }
import ./keeping { OldGift }

pub data Paper { path: Text, text: Text }

// The paper is filed under the giver's name. It has the recipient's name and wishes, and nobody
// else's. Spaces pad the end of the gift's line and of the last one.
spec fn is_slip(paper: Paper, group: Family, giver: Int, recipient: Int, news: [u8]) -> Bool {
  (from, to) = (group.names[giver], group.names[recipient])
  opening = "Gift exchange {group.year}\n\n{from}, you are giving a present to {to}.".bytes
  wishes = would_like(to, group.wishes[recipient])
  closing = "\n".bytes + wishes + "\n".bytes + news + "Keep it a secret!".bytes
  spaces = paper.text.size - opening.size - closing.size - 1
  paper.path == "slips/{from}.txt" and any gap in 0..=spaces {
    paper.text.bytes
      == opening + repeated_byte(' ', gap) + closing + repeated_byte(' ', spaces - gap) + "\n".bytes
  }
}

spec fn would_like(name: Text, wishes: [Text]) -> [u8] {
  wishes.flat_map(wish => "{name} would like: {wish}\n".bytes)
}

// What a slip has to say about the giver's last one. Even a newcomer to a redraw may hold one, from
// before they dropped out.
spec fn true_news(year: Int, old_gift: OldGift?, recipient: Int) -> [u8] {
  gift = old_gift else return []
  if gift is :newcomer {
    return "If you have an earlier slip for {year}, throw it away.\n".bytes
  }

  if gift is :to_member(last) and last == recipient {
    "This is the same as on your last slip.\n".bytes
  } else {
    "This has changed, so throw your last slip away.\n".bytes
  }
}

// After two comments, the paper has a line for each of this year's gifts, and nothing else.
spec fn is_record(paper: Paper, group: Family, draw: [Int], number: Int, count: Int) -> Bool {
  paper.path == "record.txt"
    and paper.text.bytes == record_heading(number, count) + gift_lines(group, draw, draw.size)
}

spec fn record_heading(number: Int, count: Int) -> [u8] {
  "# This file gives away the whole draw. Keep it unread, and pass it in next year.\n".bytes
    + "# Draw number ".bytes
    + zero_padded(number, signed_decimal(count).size)
    + " of {count}\n".bytes
}

// The lines for the first few givers, in the form that README.md gives for an earlier draw.
spec fn gift_lines(group: Family, draw: [Int], givers: Int) -> [u8] {
  if givers <= 0 { return [] }
  giver = group.names.get(givers - 1) else ""
  recipient = group.names.get(draw.get(givers - 1) else -1) else ""
  gift_lines(group, draw, givers - 1) + "{group.year}: {giver} -> {recipient}\n".bytes
}

// What a slip says about the giver's last one.
type News = first_draw | joined | same | changed

fn news_for(old_gift: OldGift?, recipient: Int) -> News {
  match old_gift {
    none => :first_draw
    some(:newcomer) => :joined
    some(:to_member(last)) if last == recipient => :same
    some(:to_member(_) | :to_leaver) => :changed
  }
}

fn News.line(self, year: Int) -> Text {
  match self {
    :first_draw => ""
    :joined => "If you have an earlier slip for {year}, throw it away.\n"
    :same => "This is the same as on your last slip.\n"
    :changed => "This has changed, so throw your last slip away.\n"
  }
}

// A slip that's the same has to be as large as one that has changed, or a listing of the folder
// would show whose gift changed. Who joined is no secret, so their slips may differ.
fn News.padding(self, year: Int) -> Int {
  if self is :same { News.changed.line(year).size - @line(year).size } else { 0 }
}

// The most bytes that any one person's name takes on a slip.
fn room_for_name(group: Family) -> Int { group.names.map(name => name.size).max() else never }

fn wish_lines(group: Family, person: Int) -> Text {
  claim result.bytes == would_like(group.names[person], group.wishes[person])

  var text = ""
  for wish in group.wishes[person] { text.add("{group.names[person]} would like: {wish}\n") }
  text
}

// The most bytes that any one person's wishes take on a slip.
fn room_for_wishes(group: Family) -> Int {
  claim every person in 0..group.size() {
    would_like(group.names[person], group.wishes[person]).size <= result
  }

  var room = 0
  for person in 0..group.size() { room = max(room, wish_lines(group, person).size) }
  room
}

// The spaces at the end of a slip's gift line, and at the end of its last line.
data Padding { after_gift: Size, at_end: Size }

// Makes up for whatever is shorter on this slip than on another that the giver could have had. The
// spaces for the wishes can be many, so they go last, where they can't push anything out of sight.
fn padding_for(group: Family, recipient: Str, wishes: Str, news: News) -> Padding {
  Padding {
    after_gift: room_for_name(group) - recipient.size + news.padding(group.year),
    at_end: room_for_wishes(group) - wishes.size,
  }
}

// Its claim divides the text as `is_slip` does, which shows the prover where the spaces are.
fn slip_text(
  year: Int,
  giver: Str,
  recipient: Str,
  wishes: Str,
  news: Str,
  padding: Padding,
) -> Text {
  claim result.bytes
    == "Gift exchange {year}\n\n{giver}, you are giving a present to {recipient}.".bytes
      + repeated_byte(' ', padding.after_gift)
      + ("\n".bytes + wishes.bytes + "\n".bytes + news.bytes + "Keep it a secret!".bytes)
      + repeated_byte(' ', padding.at_end)
      + "\n".bytes

  """
    Gift exchange {year}

    {giver}, you are giving a present to {recipient}.{" ".repeat(padding.after_gift)}
    {wishes}
    {news}Keep it a secret!{" ".repeat(padding.at_end)}

    """
}

// `old_gift` is none in a fresh draw.
pub fn slip(group: Family, giver: Int, recipient: Int, old_gift: OldGift? = none) -> Paper {
  claim is_slip(result, group, giver, recipient, true_news(group.year, old_gift, recipient))

  (from, to) = (group.names[giver], group.names[recipient])
  wishes = wish_lines(group, recipient)
  news = news_for(old_gift, recipient)
  padding = padding_for(group, to, wishes, news)
  Paper {
    path: "slips/{from}.txt",
    text: slip_text(group.year, from, to, wishes, news.line(group.year), padding),
  }
}

// Someone who lists the folder learns nothing from a slip's name or size, except who has joined.
pub proof fn a_slip_looks_the_same_from_outside(
  group: Family,
  giver: Int,
  one: Int,
  other: Int,
  one_old: OldGift?,
  other_old: OldGift?,
) {
  require (one_old is none) == (other_old is none)
  require (one_old is some(:newcomer)) == (other_old is some(:newcomer))
  claim if slip(group, giver, one, one_old) returns first
      and slip(group, giver, other, other_old) returns second {
    first.path == second.path and first.text.size == second.text.size
  }
}

// Whatever files are accepted, a slip's file name fits in the 255 bytes that a file system allows.
pub proof fn a_slip_has_room_for_its_name(
  sources: [Source],
  giver: Int,
  recipient: Int,
  old_gift: OldGift?,
) {
  claim if family.parse(sources) returns group
      and slip(group, giver, recipient, old_gift) returns paper {
    paper.path.size <= "slips/".size + 255
  }
}

// The record has the form of a family's file, so that it can be passed in next year.
fn record(group: Family, draw: [Int], number: Int, count: Int) -> Paper {
  claim is_record(result, group, draw, number, count)

  var text = "# This file gives away the whole draw. Keep it unread, and pass it in next year.\n"
  text.add("# Draw number {number.zero_pad("{count}".size)} of {count}\n")
  for giver, recipient in draw {
    invariant text.bytes == record_heading(number, count) + gift_lines(group, draw, giver)

    text.add("{group.year}: {group.names[giver]} -> {group.names[recipient]}\n")
  }

  Paper { path: "record.txt", text }
}

// `draw` is the one with this number, out of `count`. `old_gifts` is none in a fresh draw.
pub fn for_draw(
  group: Family,
  draw: [Int],
  number: Int,
  count: Int,
  old_gifts: [OldGift]? = none,
) -> List<Paper> {
  // Each giver gets the slip for their own recipient and old gift. The one other paper is the
  // record.
  claim result.size == draw.size + 1
  claim every giver, recipient in draw {
    old_gift = old_gifts?.get(giver)
    result[giver] == slip(group, giver, recipient, old_gift)
      and is_slip(
        result[giver],
        group,
        giver,
        recipient,
        true_news(group.year, old_gift, recipient),
      )
  }

  claim is_record(result[draw.size], group, draw, number, count)

  var papers = List<Paper>()
  for giver, recipient in draw {
    papers.push(slip(group, giver, recipient, old_gifts.map(gifts => gifts[giver])))
  }

  papers.push(record(group, draw, number, count))
  papers
}
