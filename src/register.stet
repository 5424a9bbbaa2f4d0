// The register's commands. README.md lists them.
import ./authorizations { Authorization }
import ./commands
import ./forecourts { Forecourt }
import ./fuels { Grade }
import ./money { Limit, Price }
import ./pumps { Pump }
import ./refusal { Refusal }
import ./sales { Sale }
import ./wire { Request }

// Whether it's a command that can change the forecourt. `run` carries those out, and `query`
// answers the others.
pub fn is_change(command: Str) -> Bool {
  command is "AUTH" | "LIMIT" | "COLLECT" | "PRICE" | "STOP" | "RESET"
}

// Answers a request that only reads, or returns none if it isn't one. An answer is what follows
// "OK" in the reply.
pub fn query(forecourt: Forecourt, request: Request) -> Text? {
  match request.command {
    "POLL" => {
      request.no_arguments()
      status(forecourt.pump(request.pump()))
    }
    "PRICES" => {
      request.no_arguments()
      pump = forecourt.pump(request.pump())
      for_each_grade(grade => "{pump.price(grade)}")
    }
    "GRADES" => {
      request.no_arguments()
      pump = forecourt.pump(request.pump())
      for_each_grade(grade => forecourt.supply.obstacle(pump, grade)?.name else "ok")
    }
    "TOTALS" => {
      grade = wire.grade(request.one_argument())
      total = forecourt.pump(request.pump()).total(grade)
      "sales={total.sales} volume={total.volume} amount={total.amount}"
    }
    "TANK" => {
      pipe = forecourt.supply.pipe(wire.fuel(request.one_argument()))
      request.no_pump()
      testing = if pipe.is_testing() { "yes" } else { "no" }
      "stock={pipe.stock} pressure={pipe.pressure} testing={testing} verdict={pipe.verdict.name}"
    }
    else => none
  }
}

// Carries out any other request, and returns its answer.
pub fn run(edit forecourt: Forecourt, request: Request) -> Text {
  claim if succeeds {
    commands.obeyed(request, old forecourt, forecourt)
  } else {
    forecourt == old forecourt
  }

  claim if commands.must_accept(request, old forecourt) { succeeds }
  claim if succeeds { commands.register_was_heard(request, forecourt) }
  claim if succeeds { is_change(request.command) }

  match request.command {
    "AUTH" => {
      authorization = request.authorization()
      forecourt.pump(request.pump()).authorize(authorization)
    }
    "LIMIT" => {
      limit = Limit.of(wire.number(request.one_argument())) else fail Refusal.args
      forecourt.pump(request.pump()).set_limit(limit)
    }
    "COLLECT" => {
      number = wire.number(request.one_argument())
      edit pump = forecourt.pump(request.pump())
      (sale, ending) = pump.collect(number)
      return "{describe_sale(number, sale)} end={ending.name}"
    }
    "PRICE" => {
      (octane, digits) = request.two_arguments()
      grade = wire.grade(octane)
      price = Price.of(wire.number(digits)) else fail Refusal.args
      edit_addressed(edit forecourt, request, pump => pump.set_price(grade, price))
    }
    "STOP" => {
      request.no_arguments()
      edit_addressed(edit forecourt, request, pump => pump.stop())
    }
    "RESET" => {
      request.no_arguments()
      edit_addressed(edit forecourt, request, pump => pump.unlock_blends())
    }
    else => fail Refusal.unknown
  }

  ""
}

fn edit_addressed(edit forecourt: Forecourt, request: Request, make_edit: fn(edit Pump)) {
  if request.address == wire.everyone {
    for edit pump in forecourt.pumps { make_edit(edit pump) }
  } else {
    make_edit(edit forecourt.pump(request.pump()))
  }
}

fn status(pump: Pump) -> Text {
  nozzle = if pump.nozzle is :hung { "nozzle=down" } else { "nozzle=up" }
  choice: Text = if pump.nozzle is :lifted(grade, _) { " grade={grade.octane}" } else { "" }
  match pump.phase {
    :idle if pump.nozzle is :lifted(_, _) => "calling {nozzle}{choice}"
    :idle => "idle {nozzle}"
    :authorized(authorization) =>
      "authorized {nozzle}{choice} {describe_authorization(authorization)}"
    :fueling(sale) => "fueling {nozzle} {describe_sale(pump.finished_sales() + 1, sale)}"
    :finished(sale, ending) =>
      "finished {nozzle} {describe_sale(pump.finished_sales(), sale)} end={ending.name}"
  }
}

fn describe_authorization(authorization: Authorization) -> Text {
  octanes = Grade.all.filter(grade => authorization.allows(grade)).map(grade => "{grade.octane}")
  "limit={authorization.limit}"
    + if_given("preset", authorization.preset)
    + if_given("grades", authorization.grades.map(_ => octanes.join(",")))
    + if_given("discount", authorization.discount)
    + if_given("expires", authorization.seconds_left())
}

fn describe_sale(number: Int, sale: Sale) -> Text {
  "sale={number} grade={sale.grade.octane} price={sale.price} limit={sale.limit}"
    + if_given("preset", sale.preset)
    + if_given("discount", sale.discount)
    + " volume={sale.volume()} amount={sale.amount()} low={sale.fuel.low} high={sale.fuel.high}"
}

fn if_given<T: Shown>(name: Str, term: T?) -> Text {
  if term is some(value) { " {name}={value}" } else { "" }
}

fn for_each_grade(value: fn(Grade) -> Text) -> Text {
  Grade.all.map(grade => "{grade.octane}={value(grade)}").join(" ")
}
