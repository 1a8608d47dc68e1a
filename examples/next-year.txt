year: 2028

household: Ann, Bob, Cy, Dee
household: Eve, Gus, Hal, Ida
