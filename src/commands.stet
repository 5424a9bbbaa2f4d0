// What each command may do to the forecourt, in terms of the words that were sent. These rules are
// proved, and none of them runs. They don't call wire's helpers, so a slip there can't be in both.
import ./changes
import ./forecourts { Forecourt, pump_count }
import ./fuels { Grade }
import ./pipes { Pipe }
import ./pumps { Pump }
import ./wire { Request }

pub spec fn obeyed(request: Request, before: Forecourt, after: Forecourt) -> Bool {
  if request.command == "ADVANCE" {
    return argument(request, 0) is some(ms) and changes.time_passed(before, after, ms / 100)
  }

  pipe_obeyed(request, "low", before.supply.low, after.supply.low)
    and pipe_obeyed(request, "high", before.supply.high, after.supply.high)
    and every i in 0..pump_count { pump_obeyed(request, i + 1, before.pumps[i], after.pumps[i]) }
}

spec fn is_for(request: Request, address: Int) -> Bool {
  request.address.parse_digits(10) is some(number) and number == address
}

spec fn is_for_or_all(request: Request, address: Int) -> Bool {
  request.address == "*" or is_for(request, address)
}

// The number that's written as this argument.
pub spec fn argument(request: Request, index: Int) -> Int? {
  if 0 <= index < request.arguments.size { request.arguments[index].parse_digits(10) } else { none }
}

pub spec fn pump_obeyed(request: Request, address: Int, before: Pump, after: Pump) -> Bool {
  // **Other pumps** are left just as they were.
  if not is_for_or_all(request, address) { return after == before }

  pumps.totals_follow_sales(before, after)
    and (after.phase == before.phase or may_change_phase(request, address, before, after))
    and (after.nozzle == before.nozzle or may_move_nozzle(request, address, before, after))
    and every grade: Grade {
      is_posted = request.command == "PRICE"
        and argument(request, 0) == some(grade.octane)
        and argument(request, 1) == some(after.price(grade))
      is_reset = request.command == "RESET" and not after.is_locked(grade)

      (after.price(grade) == before.price(grade) or is_posted)
        and (after.is_locked(grade) == before.is_locked(grade) or is_reset)
    }
}

spec fn may_change_phase(request: Request, address: Int, before: Pump, after: Pump) -> Bool {
  (command, is_named) = (request.command, is_for(request, address))
  match (before.phase, after.phase) {
    (:idle, :authorized(terms)) =>
      command == "AUTH" and is_named and argument(request, 0) == some(terms.limit)
    (:authorized(_), :idle) => command == "STOP"
    (:fueling(earlier), :finished(sale, :stop)) => command == "STOP" and sale == earlier
    (:fueling(earlier), :finished(sale, :hangup)) =>
      command == "HANG" and is_named and sale == earlier
    (:finished(_, _), :idle) =>
      command == "COLLECT" and is_named and argument(request, 0) == some(before.finished_sales())
    else => false
  }
}

spec fn may_move_nozzle(request: Request, address: Int, before: Pump, after: Pump) -> Bool {
  (command, is_named) = (request.command, is_for(request, address))
  match (before.nozzle, after.nozzle) {
    (:hung, :lifted(grade, none)) =>
      command == "LIFT" and is_named and argument(request, 0) == some(grade.octane)
    (:lifted(chosen, _), :lifted(grade, trigger)) => is_named
      and grade == chosen
      and match trigger {
        some(notch) => command == "SQUEEZE" and argument(request, 0) == some(notch)
        none => command == "RELEASE"
      }
    (:lifted(_, _), :spent) => after.phase is :finished(_, _) and before.phase is :fueling(_)
    (_, :hung) => command == "HANG" and is_named
    else => false
  }
}

// A command can put off a leak test, but it can't hurry one or change its verdict.
pub spec fn pipe_obeyed(request: Request, fuel: Str, before: Pipe, after: Pipe) -> Bool {
  after.verdict == before.verdict
    and after.seeped == before.seeped
    and (after.idle_time() == before.idle_time() or after.idle_time() == 0)
    and (after.stock == before.stock or is_setting(request, "STOCK", fuel, after.stock))
    and (after.head == before.head or is_setting(request, "PRESSURE", fuel, after.head))
    and (after.leak == before.leak or is_setting(request, "LEAK", fuel, after.leak))
}

spec fn is_setting(request: Request, command: Str, fuel: Str, value: Int) -> Bool {
  request.command == command
    and request.address == "*"
    and argument(request, 1) == some(value)
    and request.arguments[0] == fuel
}

// ## Valid requests
// A server that refused or ignored everything would keep the rules above.

pub spec fn has_form(request: Request, command: Str, argument_count: Int) -> Bool {
  request.command == command and request.arguments.size == argument_count
}

// Whether the register's request has to be accepted, on account of the pump at this address.
spec fn is_valid_at(request: Request, address: Int, pump: Pump) -> Bool {
  (first, second) = (argument(request, 0) else 0, argument(request, 1) else 0)
  is_named = is_for(request, address)
  is_addressed = is_for_or_all(request, address)

  (has_form(request, "AUTH", 1) and is_named and pump.phase is :idle and 1 <= first <= 999_999)
    or (has_form(request, "COLLECT", 1)
      and is_named
      and pump.phase is :finished(_, _)
      and argument(request, 0) == some(pump.finished_sales()))
    or (has_form(request, "PRICE", 2)
      and is_addressed
      and first is 87 | 89 | 91 | 93
      and 1 <= second <= 9_999)
    or (has_form(request, "STOP", 0) and is_addressed)
    or (has_form(request, "RESET", 0) and is_addressed)
}

pub spec fn must_accept(request: Request, forecourt: Forecourt) -> Bool {
  any i in 0..pump_count { is_valid_at(request, i + 1, forecourt.pumps[i]) }
}

// A customer can't do the register's work.
pub spec fn is_register_work(request: Request) -> Bool {
  request.command is "AUTH" | "COLLECT" | "PRICE" | "STOP" | "RESET"
}

// What the forecourt is like once it has accepted the register's request.
pub spec fn register_was_heard(request: Request, forecourt: Forecourt) -> Bool {
  every i in 0..pump_count {
    if is_for_or_all(request, i + 1) { took_effect(request, forecourt.pumps[i]) }
  }
}

// What the forecourt is like once it has accepted the rig's request.
pub spec fn rig_was_heard(request: Request, forecourt: Forecourt) -> Bool {
  if request.command is "STOCK" | "PRESSURE" | "LEAK" {
    return request.address == "*"
      and was_set(
        request,
        if request.arguments[0] == "low" { forecourt.supply.low } else { forecourt.supply.high },
      )
  }

  every i in 0..pump_count {
    if is_for(request, i + 1) { was_worked(request, forecourt.pumps[i]) }
  }
}

// What a pump is like once it has accepted the register's request.
spec fn took_effect(request: Request, pump: Pump) -> Bool {
  match request.command {
    "AUTH" => pump.phase is :authorized(terms) and argument(request, 0) == some(terms.limit)
    "COLLECT" => pump.phase is :idle
    "PRICE" => every grade: Grade {
      if argument(request, 0) == some(grade.octane) {
        argument(request, 1) == some(pump.price(grade))
      }
    }
    "STOP" => pump.phase is :idle | :finished(_, _)
    "RESET" => every grade: Grade { not pump.is_locked(grade) }
    else => false
  }
}

// What a pump is like once it has accepted a customer's action. A spent nozzle ignores its trigger.
spec fn was_worked(request: Request, pump: Pump) -> Bool {
  match (request.command, pump.nozzle) {
    ("LIFT", :lifted(grade, none)) => argument(request, 0) == some(grade.octane)
    ("SQUEEZE", :lifted(_, some(notch))) => argument(request, 0) == some(notch)
    ("RELEASE", :lifted(_, none)) | ("SQUEEZE" | "RELEASE", :spent) | ("HANG", :hung) => true
    else => false
  }
}

// What a pipe is like once the rig has set it up. A test that was running would have had a
// different pipe for part of its time, so it starts over.
spec fn was_set(request: Request, pipe: Pipe) -> Bool {
  pipe.idle_time() == 0 and match request.command {
    "STOCK" => argument(request, 1) == some(pipe.stock)
    "PRESSURE" => argument(request, 1) == some(pipe.head)
    "LEAK" => argument(request, 1) == some(pipe.leak)
    else => false
  }
}
