// What stands on each patch of the ranch.
import ./grid { place_count }

pub const tallest_grass = 30

pub type Inches = Int where 0 <= it <= tallest_grass
pub type Terrain = prairie | cedars | water | rock | homestead
pub type Cover = short | medium | tall

pub data Patch {
  terrain: Terrain = :prairie,
  grass: Inches = 0,
  years_unburned: u8 = 3,
  // Cedar saplings that stand in the grass, by their age in years.
  saplings: u8? = none,
}

pub type Land = [Patch; place_count]

table cover_at(height: Inches) -> Cover {
  0..=6  => :short
  7..=17 => :medium
  else   => :tall
}

// Only open prairie has grass that birds, cattle or fire can use.
pub fn Patch.cover(self) -> Cover? {
  if @terrain == :prairie { cover_at(@grass) } else { none }
}

table patch_for(symbol: Str) -> Patch {
  "."  => Patch { grass: 2, years_unburned: 1 }
  "m"  => Patch { grass: 12, years_unburned: 2 }
  "T"  => Patch { grass: 22 }
  "s"  => Patch { grass: 26, years_unburned: 5, saplings: 1 }
  "C"  => Patch { terrain: :cedars }
  "~"  => Patch { terrain: :water }
  "H"  => Patch { terrain: :homestead }
  "#"  => Patch { terrain: :rock }
  else => panic("a map has an unknown symbol")
}

// Reads a map that has a symbol for each patch, with spaces between them.
pub fn from_map(map: Str) -> Land {
  symbols = map.words().list()
  var land: Land = [Patch {}; place_count]
  for place in 0..place_count { land[place] = patch_for(symbols[place]) }

  land
}

pub const first_spring: Land = from_map("""
  T T T m T ~ T T s C C
   T T m m T ~ T T T s C
  T T . . m ~ T T T T T
   T T . m ~ T T m C s T
  T T T T T ~ T m m C #
   ~ T T T T ~ C T T T T
  T T T . T T ~ s T T T
   s T . T T ~ T T T C T
  C s T T H ~ T T T s ~
  """)
