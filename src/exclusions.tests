test "nobody may draw themselves" {
  rules = Rules.of(3, [])
  expect not rules.allows(1, 1)
  expect rules.allows(1, 2)
}

test "a household excludes both ways, and only its members" {
  rules = Rules.of(3, [:household([0, 2])])
  expect not rules.allows(0, 2) and not rules.allows(2, 0)
  expect rules.allows(0, 1) and rules.allows(1, 2)
}

test "a barred or repeated pairing is excluded one way" {
  pairing = Pairing { giver: 0, recipient: 1 }
  rules = Rules.of(3, [each(Exclusion.barred(pairing), Exclusion.repeat(2026, pairing))])
  expect not rules.allows(0, 1)
  expect rules.allows(1, 0)
}
