// Short ways to write the values that the tests of several modules need.
import ./exclusions { Exclusion, Pairing }
import ./family { Family, Source }
import ./keeping { OldGift }

pub fn barred(giver: Int, recipient: Int) -> Exclusion { :barred(Pairing { giver, recipient }) }

pub fn repeat(year: Int, giver: Int, recipient: Int) -> Exclusion {
  :repeat(year, Pairing { giver, recipient })
}

// Reads the text as a family's only file, which is named f.
pub fn family_of(text: Str) -> Family { family.parse([Source { name: "f", text }]) }

// The old gifts of a family of this size. A recipient past that size has left.
pub fn old_gifts_of(size: Int, before: [Int]) -> List<OldGift> {
  before[..size].map(last => if last < size { OldGift.to_member(last) } else { OldGift.to_leaver })
}

// The lines of a draw, as a record has them.
pub fn record_of(year: Int, names: [Text], draw: [Int]) -> Text {
  List.filled_by(draw.size, at => "{year}: {names[at]} -> {names[draw[at]]}\n").join("")
}

// The record of a draw in which each of these people gives to the next.
pub fn circle(year: Int, names: Str) -> Text {
  givers: List<Text> = names.words().map(name => "{name}")
  record_of(year, givers, List.filled_by(givers.size, at => (at + 1) % givers.size))
}
