test "an answer reaches only those who had asked, and are still waiting" {
  var open = OpenQuestions.new()
  (gone, waiting) = (open.ask("coat"), open.ask("red"))
  expect open.unanswered() == [(gone, "coat"), (waiting, "red")]

  open.withdraw(gone)
  late = open.ask("red")
  open.answer([(gone, "pea"), (waiting, "pea")])
  expect open.progress(gone) is none
  expect open.progress(waiting) == some(:answered("pea"))
  expect open.unanswered() == [(late, "red")]
}
