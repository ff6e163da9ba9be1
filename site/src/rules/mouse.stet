// One glacier mouse: a named ball of moss on a pedestal, and the trail of its tumbles.
import json { Json }
import ./calendar { Hour, is_in_game }
import ./compass { Side }
import ./crack { Crack }
import ./field { Disc, Point, squared_gap }
import ./ice { Ice }
import ./moss {
  Coat, Light, could_have_grown_in, faces, has_grown, is_shared_out, is_well_lit, patch_count,
}
import ./names { Name }
import ./pedestal { Melt, Pedestal, load_of }
import ./weather { Weather }

part proofs/mouse, proofs/names_change_nothing/mouse

pub data Tumble { hour: Int, side: Side, to: Point }
pub Tumble is Json

// A mouse is wherever its trail ends, so it can't move except by a recorded tumble. `next_name` is
// the name that the keeper has chosen for its next piece.
pub type Mouse {
  pub readonly name: Text,
  pub readonly born: Int,
  pub readonly birthplace: Point,
  pub readonly coat: Coat,
  pub readonly pedestal: Pedestal,
  pub readonly trail: List<Tumble> = [],
  pub readonly is_lost: Bool = false,
  pub readonly next_name: Name? = none,
}
  // No mouse is born off the bare ice, or ever rolls off it.
  claim is_in_game(@born) and @birthplace.is_on_bare_ice() and @pedestal.is_standing()
  claim every tumble in @trail { is_in_game(tumble.hour) and tumble.to.is_on_bare_ice() }
  claim @next_name is none or not @is_lost

pub Mouse is Json

pub fn Mouse.new(
  name: Str,
  born: Hour,
  birthplace: Point,
  coat: Coat,
  pedestal: Pedestal = Pedestal {},
) -> Mouse {
  require birthplace.is_on_bare_ice() and pedestal.is_standing()

  Mouse { name, born, birthplace, coat, pedestal }
}

// Where it lay after this many tumbles.
pub fn Mouse.place_after(self, tumbles: Int) -> Point {
  if tumbles == 0 { @birthplace } else { @trail[tumbles - 1].to }
}

pub fn Mouse.tumbles_before(self, hour: Int) -> Int { @trail.count(tumble => tumble.hour < hour) }

pub fn Mouse.place(self) -> Point { @place_after(@trail.size) }
pub fn Mouse.disc(self) -> Disc { Disc { center: @place(), radius: @coat.radius() } }

// In millimeters, along its trail.
pub fn Mouse.distance_traveled(self) -> F64 {
  var distance = 0.0
  for i, tumble in @trail { distance += @place_after(i).distance(tumble.to) }

  distance
}

// All that acts on a mouse in one hour.
pub data Conditions { hour: Hour, light: Light, is_wet: Bool, melt: Melt }

pub fn Mouse.conditions(self, hour: Hour, weather: Weather, ice: Ice, herd: [Disc]) -> Conditions {
  Conditions {
    hour,
    light: ice.light_at(@place(), weather),
    is_wet: ice.is_wet_at(@place(), weather.sky),
    melt: ice.melt_around(@disc(), herd, weather),
  }
}

// A mouse is inside the snowbank, and it's lost exactly if it lies in a crack.
pub spec fn lies_soundly(mouse: Mouse, cracks: [Crack]) -> Bool {
  mouse.place().is_on_bare_ice()
    and mouse.is_lost == any crack in cracks { crack.has(mouse.place()) }
}

// A mouse keeps its name, and all of its past for the map. Once it's lost, nothing about it
// changes.
pub spec fn keeps_its_past(before: Mouse, after: Mouse) -> Bool {
  after.name == before.name
    and after.born == before.born
    and after.birthplace == before.birthplace
    and after.trail.size >= before.trail.size
    and (every i, tumble in before.trail { after.trail[i] == tumble })
    and if before.is_lost { identical(after, before) }
}

// They're the same mouse, but for what it and its next piece are called.
pub spec fn differ_only_in_names(a: Mouse, b: Mouse) -> Bool {
  identical(b, Mouse { ..a, name: b.name, next_name: b.next_name })
}

// Only patches that face the light get heavier or greener.
pub spec fn grew_only_in_light(before: Mouse, after: Mouse, light: Light) -> Bool {
  every i in 0..patch_count {
    if has_grown(before.coat.patches[i], after.coat.patches[i]) {
      faces(before.coat.patches[i], light)
    }
  }
}

// Moss that never grew would pass `grew_only_in_light` too, so this says that it does.
pub spec fn grew_in_good_light(before: Mouse, after: Mouse, light: Light) -> Bool {
  every i in 0..patch_count {
    if is_well_lit(before.coat.patches[i], light) {
      has_grown(before.coat.patches[i], after.coat.patches[i])
    }
  }
}

// This is `grew_only_in_light` for a mouse that has split. A patch's two shares are weighed
// together.
pub spec fn pieces_grew_only_in_light(
  before: Mouse,
  parent: Mouse,
  child: Mouse,
  light: Light,
) -> Bool {
  every i in 0..patch_count {
    (was, stays, goes) = (before.coat.patches[i], parent.coat.patches[i], child.coat.patches[i])
    if stays.weight + goes.weight > was.weight or max(stays.green, goes.green) > was.green {
      faces(was, light)
    }
  }
}

spec fn support_left(mouse: Mouse, melt: Melt, side: Side) -> Int {
  mouse.pedestal.supports[Int(side)] - melt[Int(side)]
}

// Whether a point is on the line that runs out from another toward a side.
spec fn lies_toward(from: Point, to: Point, side: Side) -> Bool {
  (east, south) = (to.x - from.x, to.y - from.y)
  east * side.dy == south * side.dx and east * side.dx >= 0 and south * side.dy >= 0
}

// No crack is open at any millimeter between the two ends of a roll.
pub spec fn crosses_no_crack(from: Point, to: Point, cracks: [Crack]) -> Bool {
  every side: Side {
    every point: Point {
      is_between = lies_toward(from, point, side) and lies_toward(point, to, side)
      if is_between and point != from and point != to {
        every crack in cracks { not crack.has(point) }
      }
    }
  }
}

// While every side can bear a mouse, it stays as it lies, on what the melt has left.
// Otherwise it tumbles once, toward the first of its weakest sides, and lands on flat ice.
pub spec fn obeyed_its_pedestal(before: Mouse, after: Mouse, melt: Melt, hour: Int) -> Bool {
  is_held = every side: Side {
    support_left(before, melt, side) >= load_of(after.coat.weight())
  }

  if is_held {
    return after.trail == before.trail
      and after.place() == before.place()
      and (every side: Side {
        after.pedestal.support(side) == support_left(before, melt, side)
      })
      and every i in 0..patch_count {
        after.coat.patches[i].facing == before.coat.patches[i].facing
      }
  }

  fall = after.trail.last() else return false
  after.trail == before.trail + [fall]
    and fall.hour == hour
    and lies_toward(before.place(), after.place(), fall.side)
    and after.pedestal == Pedestal {}
    and every side: Side {
      lead = support_left(before, melt, side) - support_left(before, melt, fall.side)
      if Int(side) < Int(fall.side) { lead > 0 } else { lead >= 0 }
    }
}

// It has tumbled, or else it's nearer to that on every side.
pub spec fn has_worn_on(before: Mouse, after: Mouse) -> Bool {
  after.trail.size > before.trail.size
    or every side: Side { after.pedestal.support(side) < before.pedestal.support(side) }
}

// A ball that has rolled from a place is clear of another, or no nearer to it than it was.
pub spec fn stopped_short(from: Point, to: Point, radius: Int, other: Disc) -> Bool {
  gap = squared_gap(to, other.center)
  gap >= (radius + other.radius) * (radius + other.radius) or gap >= squared_gap(from, other.center)
}

// Returns true if it tumbled.
pub fn Mouse.pass_hour(edit self, now: Conditions, ice: Ice, herd: [Disc]) -> Bool {
  claim if not old @is_lost { keeps_its_past(old self, self) }
  claim grew_only_in_light(old self, self, now.light)
    and grew_in_good_light(old self, self, now.light)
  claim if could_have_grown_in(now.hour, old @coat) { could_have_grown_in(now.hour + 1, @coat) }
  claim obeyed_its_pedestal(old self, self, now.melt, now.hour)
  claim result == (@trail != old @trail)
  claim @next_name == if @is_lost { none } else { old @next_name }
  claim every other in herd { stopped_short(old @place(), @place(), @coat.radius(), other) }

  // No mouse is lost unless it has tumbled into a crack.
  claim if @is_lost and not old @is_lost { result and ice.is_cracked_at(@place()) }
  claim if lies_soundly(old self, ice.cracks) { lies_soundly(self, ice.cracks) }
  claim crosses_no_crack(old @place(), @place(), ice.cracks)

  @coat.bask(now.light, now.is_wet)
  @pedestal.wear(now.melt)
  side = @pedestal.gives_way(@coat.weight()) else return false
  @pedestal = Pedestal {}
  to = @landing_toward(side, ice, herd)
  @trail.push(Tumble { hour: now.hour, side, to })
  @coat.tumble(side)
  @is_lost = ice.is_cracked_at(to)
  if @is_lost { @next_name = none }
  true
}

// Where it would come to rest if it tumbled now.
pub fn Mouse.landing_toward(self, side: Side, ice: Ice, herd: [Disc]) -> Point {
  landing(@disc(), side, ice, herd)
}

// A ball rolls as far as its turn takes it, unless it meets the snowbank, a neighbor or a crack.
fn landing(ball: Disc, side: Side, ice: Ice, herd: [Disc]) -> Point {
  claim lies_toward(ball.center, result, side)
  claim every other in herd { stopped_short(ball.center, result, ball.radius, other) }
  claim if ball.center.is_on_bare_ice() { result.is_on_bare_ice() }
  claim crosses_no_crack(ball.center, result, ice.cracks)

  steps = (F64(ball.radius) * moss.tumble_angle / 10.0).to_int_clamped()
  var place = ball.center
  for _ in 0..steps {
    invariant lies_toward(ball.center, place, side)
    invariant crosses_no_crack(ball.center, place, ice.cracks)
    invariant place == ball.center or every crack in ice.cracks { not crack.has(place) }

    next = Disc { ..ball, center: step(place, side, ice) }
    if not next.center.is_on_bare_ice() or herd.any(other => bumps(place, next, other)) { break }
    proof one_more_step(ball.center, place, next.center, side, ice.cracks)
    place = next.center
    if ice.is_cracked_at(place) { break }
  }

  place
}

// A step ends early at the lip of a crack, which may be much narrower than the step is long.
fn step(from: Point, side: Side, ice: Ice) -> Point {
  claim lies_toward(from, result, side) and crosses_no_crack(from, result, ice.cracks)

  for length in 1..max(side.dx.abs(), side.dy.abs()) {
    point = Point { x: from.x + side.dx.sign() * length, y: from.y + side.dy.sign() * length }
    if ice.is_cracked_at(point) { return point }
  }

  from.toward(side, 1)
}

// A ball may always roll away from one that it touches, and so from where it began.
fn bumps(from: Point, ball: Disc, other: Disc) -> Bool {
  ball.overlaps(other)
    and ball.center.squared_distance(other.center) < from.squared_distance(other.center)
}

pub fn Mouse.name_next_piece(edit self, name: Name?) {
  proved require not @is_lost

  @next_name = name
}

// Breaks a new mouse off one side of this one, which uses up any name that was chosen for it.
pub fn Mouse.break_off(edit self, side: Side, name: Str, hour: Hour, place: Point) -> Mouse {
  claim identical(self, Mouse { ..old self, coat: @coat, next_name: none })
  claim identical(result, Mouse(name, hour, place, result.coat))
  claim @coat.weight() + result.coat.weight() == old @coat.weight()
  claim result.coat.weight() <= @coat.weight() and is_shared_out(old @coat, @coat, result.coat)

  @next_name = none
  Mouse(name, hour, place, @coat.break_off(side))
}
