// A whole game: five summers on one stretch of ice. Given its seed and what the keeper does, it
// always plays out the same way.
import json { Json }
import random { Rng }
import ./calendar { Hour, Summer, hours_per_summer, summer_count }
import ./compass { Side, side_count }
import ./crack { Crack }
import ./field { Point }
import ./herd {
  Herd, all_had_their_turn, gave_chosen_names, has_chosen, must_refuse, took_no_others_name,
  has_likely_weights, has_only_split, is_sound, keeps_its_records, none_collided,
}
import ./ice { Ice, Tool }
import ./moss { Coat, Light, Milligrams, could_have_grown_in, patch_count }
import ./mouse {
  Mouse, crosses_no_crack, grew_in_good_light, grew_only_in_light, has_worn_on,
  pieces_grew_only_in_light,
}
import ./names
import ./pedestal { Pedestal }
import ./stream { Stream }
import ./weather { Weather }

part proofs/glacier, proofs/names_change_nothing/glacier

const founder_places = [(560, 470), (790, 390), (1010, 500), (640, 730), (830, 620), (1030, 770)]
const first_crack_count = 3

// A crack never opens nearer to a mouse than this.
const crack_clearance = 130

pub type Glacier {
  pub readonly seed: u32,
  pub readonly summer: Summer = 1,
  pub readonly hour: Hour = 0,
  pub readonly herd: Herd,
  pub readonly ice: Ice,
}
  claim (@summer - 1) * hours_per_summer <= @hour <= @summer * hours_per_summer
  // No mouse is ever on the snowbank, or in a crack without being lost, however it got there.
  // allow(slow-guard): A game has at most 76 mice and 7 cracks.
  claim is_sound(@herd, @ice)
  // The page always has a mouse to show, and no weight can grow out of its range.
  claim not @herd.mice.is_empty() and has_likely_weights(@hour, @herd)
  claim every method { keeps_its_records(old @herd, @herd) }
  // So the claims on those two cover all that ever happens to a mouse.
  claim every method except [pass_hour, name_next_piece] { identical(@herd, old @herd) }
  claim every method except [pass_hour] { @hour == old @hour }

pub Glacier is Json

pub fn Glacier.new(seed: u32) -> Glacier {
  var rng = random.new(seed), founders = List<Mouse>()
  given_names = names.in_order(seed)
  for i, (x, y) in founder_places {
    place = Point { x: x + rng.between(-25, 25), y: y + rng.between(-25, 25) }
    founders.push(founder(given_names[i], place, 7500 + 1900 * i, edit rng))
  }

  stream = Stream(if rng.chance(0.5) { 340 } else { 1260 }, 55.0)
  var glacier = Glacier { seed, herd: Herd(founders), ice: Ice(stream) }
  for _ in 0..first_crack_count { glacier.open_crack(edit rng) }

  glacier
}

// A founder has already sat in the sun for a while, so that the herd doesn't all fall at once.
fn founder(name: Str, place: Point, patch_weight: Milligrams, edit rng: Rng) -> Mouse {
  claim not result.is_lost and result.place() == place
  claim if patch_weight <= 17_000 { could_have_grown_in(0, result.coat) }

  var coat = Coat(patch_weight), pedestal = Pedestal {}
  for edit patch in coat.patches { patch.weight = patch.weight * rng.between(88, 112) / 100 }

  for _ in 0..3 { coat.tumble(Side.all[rng.below(side_count)]) }

  for hour in 0..rng.between(40, 98) {
    invariant every i in 0..patch_count {
      coat.patches[i].weight <= patch_weight * 112 / 100 + 150 * hour
    }

    coat.bask(Light { from: weather.at(0, hour).sun, strength: 100 }, false)
    pedestal.wear([64; side_count])
  }

  for edit support in pedestal.supports { support -= rng.below(500) }

  Mouse(name, 0, place, coat, pedestal)
}

// The old cracks stay as they were, and a new one is at least 13 cm from each mouse on the ice.
spec fn cracks_spare_the_herd(before: Ice, after: Ice, herd: Herd) -> Bool {
  if after.cracks == before.cracks { return true }
  crack = after.cracks.last() else return false
  after.cracks == before.cracks + [crack] and is_clear_of(crack, herd)
}

spec fn is_clear_of(crack: Crack, herd: Herd) -> Bool {
  every mouse in herd.mice { mouse.is_lost or not crack.is_within(130, mouse.place()) }
}

// Opens a crack as near to the herd as is fair, unless no place for one turns up.
fn Glacier.open_crack(edit self, edit rng: Rng) {
  claim identical(self, Glacier { ..old self, ice: @ice })
  claim cracks_spare_the_herd(old @ice, @ice, @herd)

  @ice.open_crack(crack_near(places_of(@herd.mice), @ice, @hour, edit rng) else return)
}

fn places_of(mice: [Mouse]) -> List<Point> {
  claim every mouse in mice { mouse.is_lost or result.has(mouse.place()) }

  mice.filter_map(mouse => if mouse.is_lost { none } else { mouse.place() })
}

spec fn is_fair(crack: Crack, places: [Point], hour: Int) -> Bool {
  crack.fits_the_field()
    and crack.opened == hour
    and every place in places { not crack.is_within(130, place) }
}

fn crack_near(places: [Point], ice: Ice, hour: Hour, edit rng: Rng) -> Crack? {
  claim if result is some(crack) { is_fair(crack, places, hour) }

  var choices = List<Crack>()
  for _ in 0..200 {
    invariant every choice in choices { is_fair(choice, places, hour) }

    crack = Crack { ..Crack.anywhere(edit rng), opened: hour }
    is_under_herd = places.any(place => crack.is_within(crack_clearance, place))
    if not is_under_herd and not ice.cracks.any(other => other.crowds(crack)) {
      choices.push(crack)
    }
  }

  choices.min_by(crack => places.sum(place => place.squared_distance(crack.middle)))
}

// A game is `over` after its last summer, or as soon as the whole herd is lost.
pub type Season = summer | winter | over

pub fn Glacier.season(self) -> Season {
  claim (result == :summer)
    == (@hour < @summer * 576 and any mouse in @herd.mice { not mouse.is_lost })

  if @hour == calendar.last_hour or @herd.count_on_ice() == 0 { return :over }
  if @hour == @summer * hours_per_summer { :winter } else { :summer }
}

// The hour that the calendar shows. In winter it's still the last of the summer that has ended.
pub fn Glacier.shown_hour(self) -> Int { min(@hour, @summer * hours_per_summer - 1) }

pub fn Glacier.weather(self) -> Weather { weather.at(@seed, @shown_hour()) }

pub fn Glacier.light_on(self, mouse: Mouse) -> Light {
  claim if @season() == :summer {
    result == @ice.light_at(mouse.place(), weather.at(@seed, @hour))
  }

  @ice.light_at(mouse.place(), @weather())
}

// `landed` is the herd once everyone has basked and tumbled, and before any has split.
spec fn took_turns(glacier: Glacier, landed: Herd) -> Bool {
  (mice, now) = (glacier.herd.mice, weather.at(glacier.seed, glacier.hour))
  landed.mice.size == mice.size
    and landed.splits == glacier.herd.splits
    and all_had_their_turn(mice, landed.mice, glacier.hour, now, glacier.ice)
    and none_collided(mice, landed.mice)
    and every id, before in mice {
      if glacier.light_on(before) returns light {
        before.is_lost or grew_in_good_light(before, landed.mice[id], light)
      }
    }
}

pub fn Glacier.pass_hour(edit self) {
  claim every id, before in old @herd.mice {
    if (old self).light_on(before) returns light {
      grew_only_in_light(before, @herd.mice[id], light)
    }
  }

  claim every split in @herd.splits[old @herd.splits.size..] {
    before = (old @herd.mice)[split.parent.id]
    (parent, child) = (@herd.mice[split.parent.id], @herd.mice[split.child.id])
    if (old self).light_on(before) returns light {
      pieces_grew_only_in_light(before, parent, child, light)
    }
  }

  // In an hour of summer each mouse has its turn, then some split, and that's all.
  claim if old @season() == :summer {
    any landed: Herd {
      took_turns(old self, landed) and has_only_split(landed, @herd, old @hour)
    }
  }

  claim if old @season() == :summer {
    every id, before in old @herd.mice { before.is_lost or has_worn_on(before, @herd.mice[id]) }
  }

  claim gave_chosen_names(old @herd, @herd) and took_no_others_name(old @herd, @herd)

  // A roll ends at the first crack that it meets.
  claim every id, before in old @herd.mice {
    crosses_no_crack(before.place(), @herd.mice[id].place(), @ice.cracks)
  }

  claim @ice.cracks == old @ice.cracks
  claim if old @season() == :summer { @hour == old @hour + 1 } else { identical(self, old self) }

  if @season() != :summer { return }
  now = @weather()
  @herd.pass_hour(@hour, now, @ice)
  @herd.split_the_heavy(@hour, @ice, @seed)
  @ice.pass_hour(@hour, now.sky)
  @hour += 1
}

// Uses one of the keeper's tools. They do nothing under the snow.
pub fn Glacier.tend(edit self, tool: Tool, point: Point) {
  claim identical(self, Glacier { ..old self, ice: @ice }) and @ice.cracks == old @ice.cracks
  claim if fails or old @season() != :summer { identical(self, old self) }

  if @season() == :summer { @ice.tend(tool, point) }
}

pub fn Glacier.name_next_piece(edit self, id: Size, typed: Str) {
  claim identical(self, Glacier { ..old self, herd: @herd })
  claim fails == must_refuse(old @herd, id, typed)
  claim if fails { identical(self, old self) } else { has_chosen(old @herd, @herd, id, typed) }

  @herd.name_next_piece(id, typed)
}

// Begins the next summer, with one more crack than the last.
pub fn Glacier.thaw(edit self) {
  claim cracks_spare_the_herd(old @ice, @ice, @herd)
  claim if old @season() == :winter {
    @season() == :summer and @ice.dust.is_empty() and @ice.shades.is_empty()
  } else {
    identical(self, old self)
  }

  if @season() != :winter { return }
  @summer += 1
  @ice.pass_winter()
  var rng = random.new(Int(@seed) + @hour)
  @open_crack(edit rng)
}
