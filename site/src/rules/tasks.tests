import ../helpers/samples { after_tumbles, mouse_at, mouse_with }

fn lost(name: Str) -> Mouse {
  after_tumbles(mouse_at(name, 800, 820, grams: 100), [(3, :south)])
}

fn given_to(mice: [Mouse]) -> List<(Text, Goal)> {
  give_out(Herd(mice), 1).map(task => (mice[task.mouse].name, task.goal))
}

test "the least round, the lightest of the rest and the greenest of the rest each get a task" {
  pip = mouse_with("Pip", 400, round: 44, milligrams: 90_000, green: 80)
  tuft = mouse_with("Tuft", 600, round: 44, milligrams: 150_000, green: 85)
  burr = mouse_with("Burr", 800, round: 60, milligrams: 100_000, green: 90)
  elm = mouse_with("Elm", 1000, round: 72, milligrams: 160_000, green: 85)
  expect given_to([pip, tuft, burr, elm])
    == [("Pip", :round_off(59)), ("Burr", :fatten(100_000)), ("Tuft", :sit_still(0))]
  expect given_to([pip, tuft, lost("Burr"), lost("Elm")])
    == [("Pip", :round_off(59)), ("Tuft", :fatten(150_000))]
  expect given_to([lost("Pip"), elm]) == [("Elm", :round_off(70))]
  expect given_to([lost("Pip")]) == []
}

test "nobody has to be rounder than 70%" {
  (round, target) = each((54, 69), (55, 70), (62, 70), (75, 70))
  expect given_to([mouse_with("Pip", 400, round: round)]) == [("Pip", :round_off(target))]
}

test "two mice that the close-up shows at the same weight are tied" {
  (milligrams, lightest) = each((99_500, "Tuft"), (99_499, "Burr"))
  mice = [
    mouse_with("Pip", 400, round: 44),
    mouse_with("Tuft", 600, milligrams: 100_499),
    mouse_with("Burr", 800, milligrams: milligrams),
  ]
  expect given_to(mice)[1].0 == lightest
}

test "the sitter is the greenest, and not just the next in the list" {
  mice = [
    mouse_with("Pip", 400, green: 70),
    mouse_with("Tuft", 600, green: 71),
    mouse_with("Burr", 800, milligrams: 80_000),
    mouse_with("Elm", 1000, round: 44),
  ]
  expect given_to(mice).map(given => given.0) == ["Elm", "Burr", "Tuft"]
}
