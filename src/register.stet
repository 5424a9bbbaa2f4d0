// The register's commands. README.md lists them.
import ./forecourts { Forecourt }
import ./fuels { Grade }
import ./money { Price }
import ./refusal { Refusal }
import ./wire { Request }

// Answers a request that only reads, or returns none if it isn't one. An answer is what follows
// "OK" in the reply.
pub fn query(forecourt: Forecourt, request: Request) -> Text? {
  match request.command {
    "PRICES" => {
      request.no_arguments()
      pump = forecourt.pump(request.pump())
      for_each_grade(grade => "{pump.price(grade)}")
    }
    else => none
  }
}

// Carries out any other request, and returns its answer.
pub fn run(edit forecourt: Forecourt, request: Request) -> Text {
  match request.command {
    "PRICE" => {
      (octane, digits) = request.two_arguments()
      grade = wire.grade(octane)
      price = Price.of(wire.number(digits)) else fail Refusal.args
      if request.address == wire.everyone {
        for edit pump in forecourt.pumps { pump.set_price(grade, price) }
      } else {
        forecourt.pump(request.pump()).set_price(grade, price)
      }

      ""
    }
    else => fail Refusal.unknown
  }
}

fn for_each_grade(describe: fn(Grade) -> Text) -> Text {
  Grade.all.map(grade => "{grade.octane}={describe(grade)}").join(" ")
}
