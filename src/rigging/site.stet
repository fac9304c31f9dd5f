// What an engineer enters for a site, and the limits that follow for its mooring.
import json { Json }
import sql { Row }
import ./rules
import ./units { Force, Kilonewtons, Length, Metres, SafetyFactor, Weight }

pub data Site is Json, Row {
  low_tide_depth_m: Length,
  high_tide_depth_m: Length,
  swing_radius_m: Length,
  design_load_kn: Force,  // the hardest pull that's expected
  buoy_allowed_load_kg: Weight,
  min_anchor_weight_kg: Weight,
  safety_factor: SafetyFactor,
  reach_margin_m: Length,  // the slack that's left at high tide
} where low_tide_depth_m <= high_tide_depth_m, "low tide can't be deeper than high tide"

pub fn Site.required_millinewtons(self) -> Int {
  @design_load_kn.units * @safety_factor.units * 100
}

// The required strength that's shown, which is rounded up.
pub fn Site.required_strength(self) -> Kilonewtons {
  claim rules.is_required_strength_rounded_up(self, result)

  Kilonewtons.units(@required_millinewtons().ceil_div(10_000))
}

pub fn Site.min_length(self) -> Metres { @high_tide_depth_m + @reach_margin_m }

// The longest line that keeps the buoy in its circle. The buoy strays farthest at low tide, with
// the line pulled straight.
pub fn Site.max_length(self) -> Metres {
  spec limit = square(@swing_radius_m.units) + square(@low_tide_depth_m.units)
  claim result >= 0 and square(result.units) <= limit < square(result.units + 1)

  (radius, depth) = (@swing_radius_m.units, @low_tide_depth_m.units)
  Metres.units((radius * radius + depth * depth).isqrt())
}

// How far from its anchor the buoy can stray on a line of this length, rounded up.
pub fn Site.swing(self, length: Metres) -> Metres {
  claim if length >= 0 { rules.is_swing_rounded_up(self, length.units, result) }

  if length <= @low_tide_depth_m { return 0 }
  depth = @low_tide_depth_m.units
  Metres.units((length.units * length.units - depth * depth - 1).isqrt() + 1)
}

pub spec fn square(n: Int) -> Int { n * n }
