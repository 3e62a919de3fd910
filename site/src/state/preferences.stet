// The unit that water is written in. Only the views read it.
import ../rules/units { Unit }

pub var unit = Unit.liters

pub fn choose_unit(chosen: Unit) { @unit = chosen }
