import ./cards { at_least, coast }

fn plan(seconds: Int) -> Cards { [coast(at_least(:clock, seconds))] }

test "a plan that's set aside twice is listed once, as the latest" {
  var progress = Progress()
  for seconds in [1, 2, 1, 3, 3] { progress.save_cards(plan(seconds), :revisit) }

  expect progress.cards == some(plan(3)) and progress.set_aside == [plan(2), plan(1)]
}
