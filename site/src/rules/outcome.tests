fn stars(home: Int, marching: Int, drops_left: Int) -> Stars {
  Outcome { home, marching, drops_left, seconds: 20 }.stars()
}

expect stars(74, 76, 2) == 0 and stars(75, 75, 2) == 1
expect stars(134, 16, 2) == 1 and stars(135, 15, 0) == 2
expect stars(135, 15, 1) == 3 and stars(150, 0, 0) == 2

expect Outcome { home: 112, marching: 38, drops_left: 0, seconds: 45 }.headline()
  == "112 of 150 ants got home."
