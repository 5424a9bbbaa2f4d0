// One fuel's tank, and the pipe that takes it to every pump.
import server/store
import ./fuels { Pressure }

// In millilitres, up to a tank of 100,000 L.
pub type Stock = Int where 0 <= it <= 100_000_000

// The valves' total opening that halves a pipe's pressure. It's ten of them, wide open.
const halving_opening = 10_000

pub type Pipe {
  pub readonly stock: Stock = 20_000_000,
  head: Pressure = 300,  // what the tank's own pump gives when nobody is drawing
  pub readonly pressure: Pressure = 300,
}

pub Pipe is store.Row

pub fn Pipe.new() -> Pipe { Pipe {} }

pub fn Pipe.set_stock(edit self, stock: Stock) { @stock = stock }
pub fn Pipe.set_head(edit self, head: Pressure) { @head = head }

// Sets the pressure for a tick in which the valves on this pipe are open by this much in all.
pub fn Pipe.settle(edit self, total_opening: Size) {
  @pressure = if @stock == 0 {
    0
  } else {
    @head * halving_opening / (halving_opening + total_opening)
  }
}

pub fn Pipe.draw(edit self, volume: Int) {
  proved require 0 <= volume <= @stock

  @stock -= volume
}
