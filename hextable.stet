// A playing surface for games whose stacked hexagonal tiles form their own board.

pub module

import ./core/hex

pub type Difference = hex.Difference

pub type Offset = hex.Offset

pub type Cell = hex.Cell
pub type Direction = hex.Direction
pub type Directions = hex.Directions
