// A ball's coat of moss: twelve patches that grow in the light and wither without it.
import json { Json }
import vectors { Vec3, vec3 }
import ./compass { Direction, Side, unit }

pub const patch_count = 12
pub const fully_green = 1000

// How far one tumble turns a ball, in radians. It's a little over a quarter turn, so that four
// tumbles in a row don't put the same patch underneath again.
pub const tumble_angle = 1.75

// The green that a patch loses in an hour of darkness. Light wins it back.
const hourly_fade = 9

// A patch that's browner than this crumbles away.
const crumbling_green = 500

pub type Green = Int where 0 <= it <= fully_green
pub type Percent = Int where 0 <= it <= 100
pub type Milligrams = Int where 0 <= it <= u32.max_value()

// A weight as the page shows it.
pub fn grams(milligrams: Int) -> Int { (milligrams + 500) / 1000 }

pub data Patch { facing: Direction, weight: Milligrams, green: Green }
pub Patch is Json

// The light that reaches a ball. `from` points at the sun.
pub data Light { from: Direction, strength: Percent }

// What "facing the light" means in the claims: there is light, and the sun is above the patch's own
// horizon.
pub spec fn faces(patch: Patch, light: Light) -> Bool {
  (facing, sun) = (patch.facing, light.from)
  light.strength > 0 and facing.x * sun.x + facing.y * sun.y + facing.z * sun.z > 0
}

pub spec fn has_grown(before: Patch, after: Patch) -> Bool {
  after.weight > before.weight or after.green > before.green
}

// The sun is within 60 degrees of straight above the patch, and no dimmer than in drizzle.
pub spec fn is_well_lit(patch: Patch, light: Light) -> Bool {
  (facing, sun) = (patch.facing, light.from)
  light.strength >= 60 and facing.x * sun.x + facing.y * sun.y + facing.z * sun.z >= unit * unit / 2
}

// How much light falls on a patch, where 100 is the full sun, head on.
pub fn Patch.exposure(self, light: Light) -> Int {
  max(@facing.dot(light.from), 0) / unit * light.strength / unit
}

fn Patch.bask(edit self, light: Light, is_wet: Bool) {
  exposure = @exposure(light)
  @green = (@green + exposure * 2 / 3 - hourly_fade).clamp(0, fully_green)
  @weight += exposure * @green * (if is_wet { 3 } else { 2 }) / (6 * fully_green)
  if @green < crumbling_green { @weight -= @weight / 1500 }
}

pub data Coat { patches: [Patch; patch_count] }
pub Coat is Json

// A founder's patch weighs under 35 g, and no light adds more than 150 mg to it in an hour.
pub spec fn could_have_grown_in(hours: Int, coat: Coat) -> Bool {
  every i in 0..patch_count { coat.patches[i].weight <= 35_000 + 150 * hours }
}

// Where the patches of a ball that has never rolled face. They're the corners of an icosahedron.
pub const first_facings: List<Vec3<F64>> = icosahedron()

fn icosahedron() -> List<Vec3<F64>> {
  golden_ratio = (1.0 + 5.0.sqrt()) / 2.0
  var corners = List<Vec3<F64>>()
  for short in [-1.0, 1.0] {
    for long in [-golden_ratio, golden_ratio] {
      corners.extend([vec3(0.0, short, long), vec3(short, long, 0.0), vec3(long, 0.0, short)])
    }
  }

  corners.map(corner => corner.normalize_or_zero())
}

// A round, green coat.
pub fn Coat.new(patch_weight: Milligrams) -> Coat {
  claim every patch in result.patches { patch.weight == patch_weight }

  blank = Patch {
    facing: Direction { x: 0, y: 0, z: unit },
    weight: patch_weight,
    green: fully_green,
  }

  var patches = [blank; patch_count]
  for i in 0..patch_count { patches[i].facing = Direction.along(first_facings[i]) }

  Coat { patches }
}

// Passes an hour in this light.
pub fn Coat.bask(edit self, light: Light, is_wet: Bool) {
  claim every i in 0..patch_count {
    if has_grown(old @patches[i], @patches[i]) { faces(old @patches[i], light) }
  }

  claim every i in 0..patch_count {
    if is_well_lit(old @patches[i], light) { has_grown(old @patches[i], @patches[i]) }
  }

  claim every i in 0..patch_count { @patches[i].weight <= old @patches[i].weight + 150 }

  for edit patch in @patches { patch.bask(light, is_wet) }
}

// Turns the coat by one tumble.
pub fn Coat.tumble(edit self, side: Side) {
  claim every i in 0..patch_count {
    @patches[i].weight == old @patches[i].weight and @patches[i].green == old @patches[i].green
  }

  for edit patch in @patches {
    patch.facing = Direction.along(compass.roll(patch.facing.vector(), side, tumble_angle))
  }
}

// Each patch's moss is divided between two pieces, and is as green and faces the same way in both.
pub spec fn is_shared_out(whole: Coat, kept: Coat, piece: Coat) -> Bool {
  every i in 0..patch_count {
    (was, stays, goes) = (whole.patches[i], kept.patches[i], piece.patches[i])
    stays.weight + goes.weight == was.weight
      and stays.green == was.green
      and goes.green == was.green
      and stays.facing == was.facing
      and goes.facing == was.facing
  }
}

// Breaks off about a third of the moss, mostly from one side, and returns it as a coat of its own.
pub fn Coat.break_off(edit self, side: Side) -> Coat {
  // A split neither makes moss nor loses any.
  claim @weight() + result.weight() == old @weight()
  claim result.weight() <= @weight()
  claim is_shared_out(old self, self, result)

  var piece = self
  for i in 0..patch_count {
    facing = @patches[i].facing
    is_on_that_side = facing.x * side.dx + facing.y * side.dy > 0
    piece.patches[i].weight = @patches[i].weight * (if is_on_that_side { 4 } else { 3 }) / 10
    @patches[i].weight -= piece.patches[i].weight
  }

  piece
}

pub fn Coat.weight(self) -> Int { @patches.sum(patch => Int(patch.weight)) }

// In millimeters. Wet moss is about a quarter as dense as water.
pub fn Coat.radius(self) -> Int { F64(@weight()).cbrt().to_int_clamped() }

pub fn Coat.percent_green(self) -> Int {
  @patches.sum(patch => patch.green) * 100 / (patch_count * fully_green)
}

// The thinnest patch's weight, as a percentage of the thickest's.
pub fn Coat.roundness(self) -> Int {
  weights = @patches.map(patch => patch.weight).sorted()
  weights[0] * 100 / max(weights[patch_count - 1], 1)
}

pub type Shape = round | oval | lopsided

pub fn Coat.shape(self) -> Shape {
  match @roundness() {
    0..=49 => :lopsided
    50..=69 => :oval
    else => :round
  }
}
