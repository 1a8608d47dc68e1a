import ./helpers { family_of }

test "a stranger in a remembered draw is noted" {
  family = family_of("{three}2026: Ann -> Dee\n2026: Dee -> Bobb\n2025: Eve -> Ann")
  expect family.doubts.strangers == ["Dee", "Bobb"]
  expect family.exclusions.is_empty()
}

test "each remembered year is searched for missing gifts by itself, and no older one is" {
  history = "2026: Bob -> Ann\n2025: ann -> Bob\n2024: Cy -> Ann\nnever: Ann -> Cy"
  expect family_of("{three}remember: 2\n{history}").doubts.missing_gifts == [
    GiftEnd { year: 2025, side: :to, person: 0 },
    GiftEnd { year: 2025, side: :from, person: 1 },
    GiftEnd { year: 2026, side: :from, person: 0 },
    GiftEnd { year: 2026, side: :to, person: 1 },
  ]
}

test "a gift from or to a stranger isn't missing" {
  expect family_of("{three}2026: Ann -> Dee\n2026: Eve -> Ann").doubts.missing_gifts.is_empty()
}

test "missing years are counted however far back remember: reaches" {
  expect family_of("{three}remember: 9223372036854775807\n2026: Ann -> Bob").doubts.missing_years
    == MissingYears { count: 9223372036854775806, latest: 2025 }
  expect family_of(
    "year: 1001\npeople: Ann, Bob\nremember: 2\n1000: Ann -> Bob"
  ).doubts.missing_years == MissingYears { count: 1, latest: 999 }
}

test "a year isn't missing if it has any line, even one between strangers" {
  expect family_of("{three}remember: 2\n2026: Ann -> Bob\n2025: Dee -> Eve").doubts.missing_years
    is none
}
