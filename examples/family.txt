year: 2027

household: Ann, Bob, Cy
household: Dee, Eve
people: Gus, Hal

never: Gus -> Ann  # He's doing her birthday present.

wish: Ann: a warm scarf
wish: Ann: Dune #2, in paperback
wish: Gus: socks: wool, size 7/8

2026: Ann -> Dee
2026: Bob -> Gus
2026: Cy -> Eve
2026: Dee -> Hal
2026: Eve -> Ann
2026: Gus -> Bob
2026: Hal -> Cy
