import ./helpers { day }
import ./review
import ./schedule { Trial }

test "each example in the help is understood" {
  notes = review.of_offer(wording_examples.join("\n"), "", Trial { today: day("2027-01-08") }).notes
  expect notes.size == wording_examples.size and notes.all(note => note.status is :fine)
}
