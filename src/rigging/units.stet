// Exact quantities. The ranges of what may be entered are far past any real mooring's, and keep the
// arithmetic from overflowing.

pub type Metres = Decimal(2)
pub type Kilograms = Decimal(2)
pub type Kilonewtons = Decimal(2)
pub type Percent = Decimal(1)
pub type Ratio = Decimal(2)

pub type Length = Metres where 0 <= it <= 100_000
pub type Weight = Kilograms where 0 <= it <= 1_000_000
pub type Force = Kilonewtons where 0.01 <= it <= 1_000_000

// How much of its thickness a piece has lost, at its thinnest place.
pub type Wear = Percent where 0 <= it <= 100
pub type SafetyFactor = Ratio where 1 <= it <= 100
