// These figures were worked out apart from the code, from where each line meets the circle.
test "each story gives its own sight's figures" {
  (oddity, figures) = each(
    (Oddity.fountain, "its basin is 16.0 m with the spin"),
    (Oddity.falls, "is 20 m up"),
    (Oddity.falls, "lands 16.7 m against the spin"),
    (Oddity.windfalls, "a drop of 12 m, the gardener’s basket is waiting 6.2 m against the spin"),
    (Oddity.spiral, "Let go 46 m up"),
    (Oddity.spiral, "lands 209.7 m against the spin"),
    (Oddity.ball_game, "with the spin has to climb to 11 m, and the one against it only to 4 m"),
  )
  expect story_of(oddity).contains(figures)
}

expect hint_for(:spiral) == "In Joiners’ Block, on Spiral Parade."
expect hint_for(:straight_line) == "Watch one of your own apples from outside."

expect story_of(:house_overhead)
  == "It hung from the sky by its doorstep, and now it stands on level ground. "
    + "Now look up: the place where you started is on the ceiling."
