import ./playing { pass }
import ./visit { Visit }

test "only the latest dozen apples are kept" {
  var visit = Visit {}
  for _ in 0..15 {
    visit.toss_up(0.0)
    visit.advance(0.25)
  }

  expect visit.falls.apples.size == 12 and visit.falls.apples[0].fall.began_at == 0.75
}

test "the report is of whichever began later, even in the same instant, until 20 s after it lands" {
  var visit = Visit {}
  visit.toss_up(16.0)
  visit.jump()
  expect visit.report() == "You’re in the air."
  visit.toss_up(0.0)
  expect visit.report() == "Your apple is in the air."
  pass(edit visit, 3.0)
  expect (visit.report() else "").starts_with("Your apple flew for 2.0 s")
  visit.jump()
  pass(edit visit, 21.9)
  expect (visit.report() else "").starts_with("You flew for 1.9 s")
  pass(edit visit, 0.1)
  expect visit.report() is none
}
