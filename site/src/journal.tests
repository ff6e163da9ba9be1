import ./helpers/samples { after_tumbles, glacier_with, mouse_at }

test "a split keeps the weights of its day, and a loss is dated by the last tumble" {
  lost = after_tumbles(mouse_at("Pip", 800, 740), [(3, :south), (40, :south)])
  var glacier = glacier_with([lost, mouse_at("Mother", 500, 400, support: 0, grams: 240)], hour: 50)
  for _ in 0..48 { glacier.pass_hour() }

  (parent, child) = (glacier.herd.mice[1], glacier.herd.mice[2])
  expect grams(parent.coat.weight()) > 156 and grams(child.coat.weight()) > 84
  expect entries(glacier.herd).map(entry => (entry.hour, entry.text)) == [
    (40, "Pip fell into a crack."),
    (50, "Mother split into Mother (156 g) and {child.name} (84 g)."),
  ]
}
