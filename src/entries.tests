test "each kind of line" {
  expect parse("year: 2027") == :this_year(2027)
  expect parse("remember: 2") == :remember(2)
  expect parse("household: Ann, Bob") == :household(["Ann", "Bob"])
  expect parse("people: Zoë, Mary-Jo O'Neil") == :people(["Zoë", "Mary-Jo O'Neil"])
  expect parse("never: Ann -> Bob") == :barred("Ann", "Bob")
  expect parse("2026: Ann -> Bob") == :drew(2026, "Ann", "Bob")
}

test "spaces, comments and a keyword's case don't matter" {
  expect parse(each("", " \t", "# year: 2027", " #year: 2027")) is none
  expect parse("people: Ann {each("#", "## Flat #2, Leeds")}") == :people(["Ann"])
  expect parse("  Never :Ann->Bob\u{a0} # they fell out") == :barred("Ann", "Bob")
}

test "a line that could be misread is refused" {
  expect parse(each("Ann, Bob", "houshold: Ann", "26: Ann -> Bob")) fails :unknown_line
  expect parse(each("year: 27", "year:", "year: 99999999999999999999")) fails :bad_year
  expect parse(each("remember: 0", "remember: -1", "remember: all")) fails :bad_memory
  expect parse("never: Ann, Bob") fails :bad_pairing
  expect parse(each("household:", "people: Ann,", "2026: Ann ->")) fails :missing_name
  expect parse(
    each("2026: Ann <-> Bob", "2026: Ann -> Bob -> Cy", "2026: Ann -> Bob, Cy")
  ) fails :bad_name
}

test "a line with several mistakes gets the first of a line break, a # in a name and the rest" {
  expect parse("{each("wish", "wish #1:", "nonsense #1", "year: #1")}\u{85}x") fails :odd_line_break
  expect parse("wish: #1\u{85}x") fails :control_in_wish
  expect parse(each("Kid #1", "Kid #1: Ann", "wish #1: Ann: tea", "year: x #1")) fails :hash_in_name
  expect parse(each("year", "2026", "people # : Ann", "2026 # : Ann -> Bob")) fails :unknown_line
}

test "a comment can't swallow an exclusion that an editor shows on the next line" {
  line_break = each("\r", "\u{85}", "\u{2028}", "\u{2029}")
  expect parse("# They fell out.{line_break}never: Ann -> Bob") fails :odd_line_break
  expect parse("never: Ann -> Bob # They fell out.{line_break}") == :barred("Ann", "Bob")
}

// This goes by Unicode's tables, so that it shares no list of line breaks with the code.
test "the only whitespace that a comment runs on past is a tab or a space of some width" {
  for code in 0..=0xffff {
    char = Char.of(u32(code)) else continue
    if not char.is_space() or char == '\n' { continue }
    line = "# They fell out.{char}never: Ann -> Bob"
    if char == '\t' or unicode.category(char) is :space_separator {
      expect parse(line) is none
    } else {
      expect parse(line) fails :odd_line_break
    }
  }
}

test "a name can't reach another folder or the terminal" {
  expect parse(
    each("people: a/b", "people: ..", "people: a\\b", "people: a\u{1b}[2J")
  ) fails :bad_name
}

test "any name that's accepted reads back from a pairing" (text: Text) {
  entry = parse("people: {text}") catch _ { return }
  some(:people(names)) = entry else panic("the line lists people")
  for name in names {
    expect parse("2026: {name} -> {name}2") == :drew(2026, name, "{name}2")
    expect parse("2026: {name}2 -> {name}") == :drew(2026, "{name}2", name)
    expect parse("{each("never", "2026")}: {name} -> {name}") fails :same_person
  }
}

// The names in an entry, as they'd be typed with no spaces between them.
fn retyped(entry: Entry) -> Text {
  match entry {
    :household(names) | :people(names) => names.join(",")
    :barred(giver, recipient) | :drew(_, giver, recipient) => "{giver}->{recipient}"
    :wish(name, wish) => "{name}:{wish}"
    :this_year(_) | :remember(_) => ""
  }
}

test "whatever sign is in a name, its line is read to the end or refused" {
  sign = Char(u8(each(0..128)))
  name = "Kid{each("", " ")}{sign}{each("1", "b")}"
  line = each(
    "household:{name},Ann",
    "people:Ann,{name}",
    "never:Ann->{name}",
    "2026:{name}->Ann",
    "2026:Ann->{name}",
    "wish:{name}:a scarf",
  )
  parsed = parse(line) catch _ { return }
  entry = parsed else panic("the line isn't blank")
  expect line.replace(" ", "").ends_with(":{retyped(entry).replace(" ", "")}")
}

test "a wish is all the rest of its line" {
  expect parse("wish: ann: Dune #2, in paperback") == :wish("ann", "Dune #2, in paperback")
  expect parse("Wish:  ANN :  socks: wool, size 7/8  ") == :wish("ANN", "socks: wool, size 7/8")
  expect parse("wish: O’Neil: #1 fan mug -> the blue one")
    == :wish("O’Neil", "#1 fan mug -> the blue one")
  expect parse(" WISH\t:Ann:\ttea  # green\u{a0}") == :wish("Ann", "tea  # green")
  expect parse("wish: Ann: 👩\u{200d}🚀 <b>\\") == :wish("Ann", "👩\u{200d}🚀 <b>\\")
  expect parse("# wish: Ann: a scarf") is none
}

test "a wish needs a name and some text" {
  expect parse(
    each("wish:", "wish: Ann a scarf", "wish: Ann:", "wish: Ann: \t\u{a0}", "wish::")
  ) fails :bad_wish
  expect parse("wish: : a scarf") fails :missing_name
  expect parse(each("wish: Ann, Bob: a tent", "wish: A\u{1b}nn: a tent")) fails :bad_name
  expect parse(each("wish", "wish Ann: a scarf", "wish # Ann: a scarf")) fails :unknown_line
}

test "whatever would be a missing name is an empty wish, but spoils no wish that has more" {
  for code in 0..0xe1000 {
    char = Char.of(u32(code)) else continue
    if not (char.is_space() or unicode.is_default_ignorable(char)) { continue }
    if char == '\n' or is_line_break(char) { continue }
    for blank in ["{char}", "\u{200b}{char} {char}\u{2060}"] {
      expect parse("people: {blank}") fails :missing_name
      expect parse("wish: Ann: {blank}") fails :bad_wish
      if not char.is_unsafe_to_print() {
        expect parse("wish: Ann: {blank}x") == :wish("Ann", unicode.trim("{blank}x"))
      }
    }
  }
}

test "a wish can't have a control character" {
  for code in 0..=0x9f {
    char = Char(u8(code))
    if unicode.category(char) is not :control { continue }
    expect parse("wish: Ann: a{char}scarf") fails :control_in_wish
  }

  expect parse(
    "wish: Ann: {each("\u{1b}[2J", "a scarf\u{0}", "a \u{202e}scarf")}"
  ) fails :control_in_wish
}

test "a wish can't swallow an exclusion that an editor shows on the next line" {
  line_break = each("\r", "\u{b}", "\u{c}", "\u{85}", "\u{2028}", "\u{2029}")
  start = each("wish:", "wish: Ann:", "wish: Ann: a scarf")
  expect parse("{start}{line_break}never: Ann -> Bob") fails :control_in_wish
}

test "any wish that's safe to print is kept as it was typed" (text: Text) {
  wish = "<{text}>"
  if wish.chars.any(char => char.is_unsafe_to_print()) {
    expect parse("wish: Ann: {wish} ") fails :control_in_wish
  } else {
    expect parse("wish: Ann: {wish} ") == :wish("Ann", wish)
  }
}

test looks_like_several {
  "Ann and Bob"       => true
  "Ann AND Bob"       => true
  "Ann\u{a0}aNd  Bob" => true
  "Ann&Bob"           => true
  "Ann; Bob"          => true
  "李雷，韩梅梅"      => true
  "李雷、韩梅梅"      => true
  "Sandy"             => false
  "Roland Anders Jr"  => false
  "Ann-and-Bob"       => false
  "And Bob"           => false
  "Ann and"           => false
}
