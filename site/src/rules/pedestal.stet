// The column of ice that a ball shelters while the surface around it melts away.
import json { Json }
import ./compass { Side, side_count }

// What each side of new, flat ice can bear.
pub const full_support = 10_000

// How much of a side has to melt for the pedestal to stand a millimeter taller.
const melt_per_millimeter = 170

// The support that each side loses in an hour, in the order of `Side.all`.
pub type Melt = [u16; side_count]

pub data Pedestal { supports: [Int; side_count] = [full_support; side_count] }
pub Pedestal is Json

// What a ball of this many milligrams needs from every side of its pedestal.
pub fn load_of(weight: Int) -> Int { 2000 + weight / 200 }

pub fn Pedestal.support(self, side: Side) -> Int { @supports[Int(side)] }

// No side has more than flat ice, or less than nothing.
pub fn Pedestal.is_standing(self) -> Bool { @supports.all(support => 0 <= support <= full_support) }

pub fn Pedestal.wear(edit self, melt: Melt) {
  claim every side: Side { @support(side) == old @support(side) - melt[Int(side)] }

  for i in 0..side_count { @supports[i] -= melt[i] }
}

// Of sides that are equally weak, this is the first, going clockwise from north.
pub fn Pedestal.weakest_side(self) -> Side {
  claim every side: Side { @support(result) <= @support(side) }
  claim every side: Side {
    Int(side) >= Int(result) or @support(side) > @support(result)
  }

  var weakest = Side.north
  for side in Side.all {
    if @support(side) < @support(weakest) { weakest = side }
  }

  weakest
}

// The side that a ball of this weight falls toward, or none while the pedestal can hold it.
pub fn Pedestal.gives_way(self, weight: Int) -> Side? {
  claim (result is none) == every side: Side { @support(side) >= load_of(weight) }
  claim if result is some(fallen) {
    every side: Side { @support(fallen) <= @support(side) }
  }

  weakest = @weakest_side()
  if @support(weakest) < load_of(weight) { weakest } else { none }
}

// How much is still to melt before this side gives way, from 100 for flat ice down to 0.
pub fn Pedestal.percent_left(self, side: Side, weight: Int) -> Int {
  if @support(side) <= load_of(weight) { return 0 }
  (@support(side) - load_of(weight)) * 100 / (full_support - load_of(weight))
}

// How far it stands above the ice around it, in millimeters.
pub fn Pedestal.height(self) -> F64 {
  (F64(full_support) - F64(@supports.sum()) / F64(side_count)) / F64(melt_per_millimeter)
}
