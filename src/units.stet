// Stores are described in packs, such as 12 bottles of 0.75 l, and kept in whole base units.
import json { Json }
import sql { Row }

pub type BaseUnit = ml | g | piece
pub BaseUnit is Json
pub BaseUnit is Row

pub table Unit | base: BaseUnit | in_base: Int {
  ml           | :ml            | 1
  cl           | :ml            | 10
  l            | :ml            | 1_000
  g            | :g             | 1
  kg           | :g             | 1_000
  piece        | :piece         | 1
}

pub Unit is Json

// Far more than a yacht holds, and few enough digits for any client's JSON to keep exact.
pub const max_quantity = 1_000_000_000_000

// A number of base units.
pub type Quantity = Int where 0 <= it <= max_quantity

pub type PackCount = Int where 0 <= it <= 1_000_000

pub type Thousandths = Decimal(3)
pub type PackSize = Thousandths where 0 < it <= 1_000_000

pub type Misfit = wrong_unit | not_whole | too_large

// Nothing is rounded: packs that don't come to a whole number of base units are refused.
pub fn to_base(count: PackCount, size: PackSize, unit: Unit, base: BaseUnit) -> Quantity {
  spec exact = count * size.units * unit.in_base
  claim succeeds == (unit.base == base and exact % 1_000 == 0 and exact <= max_quantity * 1_000)
  claim if succeeds { result * 1_000 == exact }

  if unit.base != base { fail Misfit.wrong_unit }
  thousandths = count * size.units * unit.in_base
  if thousandths % 1_000 != 0 { fail Misfit.not_whole }
  Quantity.of(thousandths / 1_000) else fail Misfit.too_large
}

expect to_base(12, 0.75, :l, :ml) == 9_000
expect to_base(12, 75, :cl, :ml) == 9_000
expect to_base(12, 750, :ml, :ml) == 9_000
expect to_base(3, 0.001, :kg, :g) == 3
expect to_base(3, 250, :g, :g) == 750
expect to_base(2, 25, :piece, :piece) == 50
expect to_base(1, 0.5, :piece, :piece) fails :not_whole
expect to_base(1, 1, :kg, :ml) fails :wrong_unit
expect to_base(1_000_000, 1_000_000, :l, :ml) fails :too_large
