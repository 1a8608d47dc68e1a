// Reads one line of a family's file. README.md describes the lines.
import unicode

// A year has four digits, since a draw in "26" would be taken for one too old to matter.
pub type Year = Int where 1000 <= it <= 9999

// How many years back a pairing may not be repeated from. Last year always counts.
pub type Memory = Int where it >= 1

pub type Entry =
  | this_year(Year)
  | remember(years: Memory)
  | household(names: List<Text>)
  | people(names: List<Text>)
  | barred(giver: Text, recipient: Text)
  | drew(year: Year, giver: Text, recipient: Text)
  | wish(name: Text, wish: Text)

pub table Mistake | message: Str {
  unknown_line    | "expected a line that starts with year:, household:, people:, never:, remember:, wish: or an earlier year, such as 2026:"
  bad_year        | "expected a year, such as 2027"
  bad_memory      | "expected a number of years, 1 or more"
  bad_pairing     | "expected a giver and a recipient, as in Ann -> Bob"
  same_person     | "the giver and the recipient are the same person"
  odd_line_break  | "there's an unusual line break here. Save the file with Unix or Windows line endings"
  hash_in_name    | "a name can't have a #. If this one starts a comment, put a space after it"
  missing_name    | "a name is missing"
  bad_name        | "a name can't start with a dot, or have a control character or any of , : / \\ < >"
  bad_wish        | "expected a name and a wish, as in wish: Ann: a warm scarf"
  control_in_wish | "a wish can't have a control character, such as a tab or an unusual line break"
}

// Returns none for a line that's blank, or only a comment.
pub fn parse(line: Str) -> Entry? {
  (keyword, rest) = cut_keyword(line)
  trimmed = unicode.trim(line)

  // What an editor shows as the next line would otherwise be lost in this one's wish or comment.
  if trimmed.chars.any(is_line_break) {
    fail if keyword == "wish" { Mistake.control_in_wish } else { Mistake.odd_line_break }
  }

  if trimmed.is_empty() or trimmed.starts_with("#") { return none }

  match keyword {
    "year" => :this_year(parse_year(without_comment(rest)) else fail Mistake.bad_year)
    "remember" => :remember(parse_memory(without_comment(rest)))
    "household" => :household(parse_names(without_comment(rest)))
    "people" => :people(parse_names(without_comment(rest)))
    "wish" => parse_wish(rest)  // A wish's line has no comment.
    "never" => {
      (giver, recipient) = parse_pairing(without_comment(rest))
      :barred(giver, recipient)
    }
    else => {
      year = parse_year(keyword)
        else fail if has_hash_in_name(line) { Mistake.hash_in_name } else { Mistake.unknown_line }
      (giver, recipient) = parse_pairing(without_comment(rest))
      :drew(year, giver, recipient)
    }
  }
}

// Returns the keyword in lower case, and what follows its colon. With no colon, both are empty.
fn cut_keyword(line: Str) -> (Text, Str) {
  (label, some(rest)) = line.cut(':') else return ("", "")
  (unicode.trim(label).lower_ascii(), rest)
}

fn is_line_break(char: Char) -> Bool {
  char is '\u{b}' | '\u{c}' | '\r' | '\u{85}' | '\u{2028}' | '\u{2029}'
}

fn without_comment(text: Str) -> Str {
  if has_hash_in_name(text) { fail Mistake.hash_in_name }
  unicode.trim(text.cut('#').0)
}

// Taking "Kid #1, Kid #2" for one name and a comment would leave someone out of the draw.
fn has_hash_in_name(text: Str) -> Bool {
  text.cut('#').1 is some(comment)
    and comment.chars.first_where(char => char != '#') is some(first)
    and not first.is_space()
}

fn parse_year(text: Str) -> Year? { Year.of(try text.parse_digits(10)) }

fn parse_memory(text: Str) -> Memory {
  if text.to_int() is some(years) and years >= 1 { years } else { fail Mistake.bad_memory }
}

fn parse_names(text: Str) -> List<Text> { text.split(',').map(name => parse_name(name)) }

fn parse_pairing(text: Str) -> (Text, Text) {
  (giver, some(recipient)) = text.cut_text("->") else fail Mistake.bad_pairing
  names = (parse_name(giver), parse_name(recipient))
  if name_key(names.0) == name_key(names.1) { fail Mistake.same_person }
  names
}

fn parse_wish(text: Str) -> Entry {
  (name, some(rest)) = text.cut(':') else fail Mistake.bad_wish
  wish = unicode.trim(rest)
  if looks_blank(wish) { fail Mistake.bad_wish }
  if wish.chars.any(char => char.is_unsafe_to_print()) { fail Mistake.control_in_wish }
  :wish(parse_name(name), wish)
}

fn looks_blank(text: Str) -> Bool {
  text.chars.all(char => char.is_space() or unicode.is_default_ignorable(char))
}

// A name has to be safe to print, to name a slip's file, and to read back from a draw's record.
fn parse_name(text: Str) -> Text {
  name = unicode.trim(text)
  if looks_blank(name) { fail Mistake.missing_name }
  if name.starts_with(".") { fail Mistake.bad_name }
  for char in name.chars {
    if char.is_unsafe_to_print() or char is ',' | ':' | '/' | '\\' | '<' | '>' {
      fail Mistake.bad_name
    }
  }

  name
}

// Names with the same key mean the same person. It ignores case, and what a reader wouldn't notice:
// invisible characters, the kind of gap between words, and how an accent or apostrophe was typed.
pub fn name_key(name: Str) -> Text {
  visible = unicode.split_where(name, unicode.is_default_ignorable).join("")
  unicode.name_key(unicode.words(visible).join(" ").replace("’", "'"))
}

// Only a comma separates names, so this is one person, though it may have been meant as several.
pub fn looks_like_several(name: Str) -> Bool {
  name_key(name).contains(" and ") or name.chars.any(char => char is '&' | ';' | '，' | '、')
}
