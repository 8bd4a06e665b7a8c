// Every length is an exact number of tenths of a millimeter, so nothing passes by rounding.

pub type Mm = Decimal(1)

// What comes in is held to a kilometer, so that no sum of lengths can overflow.
pub type Coordinate = Mm where -1_000_000 <= it <= 1_000_000
pub type Length = Mm where 0 <= it <= 1_000_000
pub type PositiveLength = Mm where 0 < it <= 1_000_000
