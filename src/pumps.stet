// One dispenser. Other modules can't write its fields.
import server/store
import ./fuels { Grade, PerGrade }
import ./money { Price }

pub type Pump { prices: PerGrade<Price> = [1599, 1699, 1799, 1899] }

pub Pump is store.Row

pub fn Pump.new() -> Pump { Pump {} }

pub fn Pump.price(self, grade: Grade) -> Price { @prices[Int(grade)] }

pub fn Pump.set_price(edit self, grade: Grade, price: Price) {
  claim @price(grade) == price

  @prices[Int(grade)] = price
}
