import json
import ../helpers/samples { crack_at, herd_after_an_hour, ice_with, mouse_at }

test "a piece of a piece descends from the same founder" {
  var herd = Herd([mouse_at("Pip", 300, 600), mouse_at("Mother", 800, 600)])
  herd.split(1, :east, "Daughter", 5, Point { x: 950, y: 600 })
  herd.split(2, :east, "Granddaughter", 9, Point { x: 1100, y: 600 })
  expect [0, 1, 2, 3].map(id => herd.founder_of(id)) == [0, 1, 1, 1]
  expect (herd.parent_of(3), herd.children_of(1)) == (2, [2])
}

test "the nearest mouse is one that's on the ice, and within reach" {
  ice = ice_with([crack_at(800, 650, 50)])
  lost = herd_after_an_hour([mouse_at("Lost", 800, 600, support: 0)], ice: ice).mice[0]
  herd = Herd([lost, mouse_at("Far", 950, 600), mouse_at("Near", 700, 600)])
  middle = Point { x: 800, y: 600 }
  expect lost.is_lost and (herd.nearest(middle, 170.0), herd.nearest(middle, 99.0)) == (2, none)
}

test "a saved herd is refused if two mice share a name, or a split is missing" {
  herd = herd_after_an_hour([mouse_at("Old Mother", 800, 600, support: 0, grams: 240)])
  saved = json.encode(herd)
  expect json.try_decode<Herd>(saved) == herd
  expect json.try_decode<Herd>(saved.replace("Old Mother", herd.mice[1].name)) is none
  expect json.try_decode<Herd>(saved.replace(json.encode(herd.splits), "[]")) is none
}
