// The whole forecourt, as one plain value.
import ./pumps { Pump }

pub const pump_count = 32
pub type Address = Int where 1 <= it <= pump_count

pub data Forecourt { pumps: [Pump; pump_count] = [Pump(); pump_count] }

pub fn Forecourt.pump(self, address: Address) -> edit Pump { @pumps[address - 1] }
