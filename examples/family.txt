year: 2027

household: Ann, Bob, Cy, Dee
household: Eve, Gus, Hal, Ida

wish: Ann: a warm scarf
wish: Ann: Dune #2, in paperback
