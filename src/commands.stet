// What each command may do to the forecourt, in terms of the words that were sent. These rules are
// proved, and none of them runs. They don't call wire's helpers, so a slip there can't be in both.
import ./authorizations { Authorization }
import ./changes
import ./forecourts { Forecourt, pump_count }
import ./fuels { Grade, PerGrade }
import ./pipes { Pipe }
import ./pumps { Pump }
import ./wire { Request }

pub spec fn obeyed(request: Request, before: Forecourt, after: Forecourt) -> Bool {
  if request.command == "ADVANCE" {
    return argument(request, 0) is some(ms) and changes.time_passed(before, after, ms / 100)
  }

  pipe_obeyed(request, "low", before.supply.low, after.supply.low)
    and pipe_obeyed(request, "high", before.supply.high, after.supply.high)
    and every i in 0..pump_count { pump_obeyed(request, i + 1, before.pumps[i], after.pumps[i]) }
}

pub spec fn is_for(request: Request, address: Int) -> Bool {
  request.address.parse_digits(10) is some(number) and number == address
}

spec fn is_for_or_all(request: Request, address: Int) -> Bool {
  request.address == "*" or is_for(request, address)
}

// The number that's written as this argument.
pub spec fn argument(request: Request, index: Int) -> Int? {
  if 0 <= index < request.arguments.size { request.arguments[index].parse_digits(10) } else { none }
}

pub spec fn pump_obeyed(request: Request, address: Int, before: Pump, after: Pump) -> Bool {
  // **Other pumps** are left just as they were.
  if not is_for_or_all(request, address) { return after == before }

  pumps.totals_follow_sales(before, after)
    and (after.phase == before.phase or may_change_phase(request, address, before, after))
    and (request.command != "LIMIT" or before.phase is :authorized(_) | :fueling(_))
    and (after.nozzle == before.nozzle or may_move_nozzle(request, address, before, after))
    and every grade: Grade {
      is_posted = request.command == "PRICE"
        and argument(request, 0) == some(grade.octane)
        and argument(request, 1) == some(after.price(grade))
      is_reset = request.command == "RESET" and not after.is_locked(grade)

      (after.price(grade) == before.price(grade) or is_posted)
        and (after.is_locked(grade) == before.is_locked(grade) or is_reset)
    }
}

spec fn may_change_phase(request: Request, address: Int, before: Pump, after: Pump) -> Bool {
  (command, is_named) = (request.command, is_for(request, address))
  if command == "LIMIT" {
    return is_named and has_limit_of(request, after) and pumps.keeps_all_but_limit(before, after)
  }

  match (before.phase, after.phase) {
    (:idle, :authorized(authorization)) =>
      command == "AUTH" and is_named and asks_for(request, authorization)
    (:authorized(_), :idle) => command == "STOP"
    (:fueling(earlier), :finished(sale, :stop)) => command == "STOP" and sale == earlier
    (:fueling(earlier), :finished(sale, :hangup)) =>
      command == "HANG" and is_named and sale == earlier
    (:finished(_, _), :idle) =>
      command == "COLLECT" and is_named and argument(request, 0) == some(before.finished_sales())
    else => false
  }
}

spec fn has_limit_of(request: Request, pump: Pump) -> Bool {
  has_form(request, "LIMIT", 1)
    and argument(request, 0) is some(cents)
    and pump.limit() == some(cents)
}

spec fn may_move_nozzle(request: Request, address: Int, before: Pump, after: Pump) -> Bool {
  (command, is_named) = (request.command, is_for(request, address))
  match (before.nozzle, after.nozzle) {
    (:hung, :lifted(grade, none)) =>
      command == "LIFT" and is_named and argument(request, 0) == some(grade.octane)
    (:lifted(chosen, _), :lifted(grade, trigger)) => is_named
      and grade == chosen
      and match trigger {
        some(notch) => command == "SQUEEZE" and argument(request, 0) == some(notch)
        none => command == "RELEASE"
      }
    (:lifted(_, _), :spent) => after.phase is :finished(_, _) and before.phase is :fueling(_)
    (_, :hung) => command == "HANG" and is_named
    else => false
  }
}

// A command can put off a leak test, but it can't hurry one or change its verdict.
pub spec fn pipe_obeyed(request: Request, fuel: Str, before: Pipe, after: Pipe) -> Bool {
  after.verdict == before.verdict
    and after.seeped == before.seeped
    and (after.idle_time() == before.idle_time() or after.idle_time() == 0)
    and (after.stock == before.stock or is_setting(request, "STOCK", fuel, after.stock))
    and (after.head == before.head or is_setting(request, "PRESSURE", fuel, after.head))
    and (after.leak == before.leak or is_setting(request, "LEAK", fuel, after.leak))
}

spec fn is_setting(request: Request, command: Str, fuel: Str, value: Int) -> Bool {
  request.command == command
    and request.address == "*"
    and argument(request, 1) == some(value)
    and request.arguments[0] == fuel
}

// ## An authorization's terms

// The authorization has the request's amount and each of its terms, and no others.
pub spec fn asks_for(request: Request, authorization: Authorization) -> Bool {
  is_valid_authorization(request)
    and argument(request, 0) == some(authorization.limit)
    and are_terms_of(request.arguments[1..], authorization)
}

pub spec fn are_terms_of(words: [Str], authorization: Authorization) -> Bool {
  (every word in words { is_term_of(word, authorization) })
    and (authorization.preset is none or mentions(words, "preset"))
    and (authorization.grades is none or mentions(words, "grades"))
    and (authorization.discount is none or mentions(words, "discount"))
    and (authorization.ticks_left is none or mentions(words, "expires"))
}

pub spec fn term_name(word: Str) -> Str { word.cut('=').0 }

spec fn mentions(words: [Str], name: Str) -> Bool {
  any word in words { term_name(word) == name }
}

pub spec fn is_term_of(word: Str, authorization: Authorization) -> Bool {
  value = word.cut('=').1 else return false
  number = value.parse_digits(10) else 0
  match term_name(word) {
    "preset" => authorization.preset is some(volume) and volume == number
    "grades" => authorization.grades is some(named) and lists_just(value.parts(','), named)
    "discount" => authorization.discount is some(tenths) and tenths == number
    "expires" => authorization.ticks_left is some(ticks) and ticks * 100 == number * 1000
    else => false
  }
}

spec fn octane(part: [u8]) -> Int { part.parse_digits(10) else 0 }

pub spec fn lists_just(parts: [[u8]], named: PerGrade<Bool>) -> Bool {
  every grade: Grade {
    named[Int(grade)] == any part in parts { octane(part) == grade.octane }
  }
}

pub spec fn is_valid_authorization(request: Request) -> Bool {
  argument(request, 0) is some(cents)
    and 1 <= cents <= 999_999
    and are_valid_terms(request.arguments[1..])
}

pub spec fn are_valid_terms(words: [Str]) -> Bool {
  every i in 0..words.size {
    is_valid_term(words[i]) and every j in 0..i { term_name(words[j]) != term_name(words[i]) }
  }
}

pub spec fn is_valid_term(word: Str) -> Bool {
  value = word.cut('=').1 else return false
  number = value.parse_digits(10) else 0
  match term_name(word) {
    "preset" => 1 <= number <= 9_999_999
    "grades" => are_different_grades(value.parts(','))
    "discount" => 1 <= number <= 9_999
    "expires" => 1 <= number <= 3_600
    else => false
  }
}

// Even an empty list has one part, which isn't a grade.
pub spec fn are_different_grades(parts: [[u8]]) -> Bool {
  every i in 0..parts.size {
    octane(parts[i]) is 87 | 89 | 91 | 93
      and every j in 0..i { octane(parts[j]) != octane(parts[i]) }
  }
}

// ## Valid requests
// A server that refused or ignored everything would keep the rules above.

pub spec fn has_form(request: Request, command: Str, argument_count: Int) -> Bool {
  request.command == command and request.arguments.size == argument_count
}

// Whether the register's request has to be accepted, on account of the pump at this address.
spec fn is_valid_at(request: Request, address: Int, pump: Pump) -> Bool {
  (first, second) = (argument(request, 0) else 0, argument(request, 1) else 0)
  is_named = is_for(request, address)
  is_addressed = is_for_or_all(request, address)

  (request.command == "AUTH"
      and is_named
      and pump.phase is :idle
      and is_valid_authorization(request))
    or (has_form(request, "LIMIT", 1)
      and is_named
      and 1 <= first <= 999_999
      and pump.can_take_limit(first))
    or (has_form(request, "COLLECT", 1)
      and is_named
      and pump.phase is :finished(_, _)
      and argument(request, 0) == some(pump.finished_sales()))
    or (has_form(request, "PRICE", 2)
      and is_addressed
      and first is 87 | 89 | 91 | 93
      and 1 <= second <= 9_999)
    or (has_form(request, "STOP", 0) and is_addressed)
    or (has_form(request, "RESET", 0) and is_addressed)
}

pub spec fn must_accept(request: Request, forecourt: Forecourt) -> Bool {
  any i in 0..pump_count { is_valid_at(request, i + 1, forecourt.pumps[i]) }
}

// A customer can't do the register's work.
pub spec fn is_register_work(request: Request) -> Bool {
  request.command is "AUTH" | "LIMIT" | "COLLECT" | "PRICE" | "STOP" | "RESET"
}

// What the forecourt is like once it has accepted the register's request.
pub spec fn register_was_heard(request: Request, forecourt: Forecourt) -> Bool {
  every i in 0..pump_count {
    if is_for_or_all(request, i + 1) { took_effect(request, forecourt.pumps[i]) }
  }
}

// What the forecourt is like once it has accepted the rig's request.
pub spec fn rig_was_heard(request: Request, forecourt: Forecourt) -> Bool {
  if request.command is "STOCK" | "PRESSURE" | "LEAK" {
    return request.address == "*"
      and was_set(
        request,
        if request.arguments[0] == "low" { forecourt.supply.low } else { forecourt.supply.high },
      )
  }

  every i in 0..pump_count {
    if is_for(request, i + 1) { was_worked(request, forecourt.pumps[i]) }
  }
}

// What a pump is like once it has accepted the register's request.
spec fn took_effect(request: Request, pump: Pump) -> Bool {
  match request.command {
    "AUTH" => pump.phase is :authorized(authorization) and asks_for(request, authorization)
    "LIMIT" => has_limit_of(request, pump)
    "COLLECT" => pump.phase is :idle
    "PRICE" => every grade: Grade {
      if argument(request, 0) == some(grade.octane) {
        argument(request, 1) == some(pump.price(grade))
      }
    }
    "STOP" => pump.phase is :idle | :finished(_, _)
    "RESET" => every grade: Grade { not pump.is_locked(grade) }
    else => false
  }
}

// What a pump is like once it has accepted a customer's action. A spent nozzle ignores its trigger.
spec fn was_worked(request: Request, pump: Pump) -> Bool {
  match (request.command, pump.nozzle) {
    ("LIFT", :lifted(grade, none)) => argument(request, 0) == some(grade.octane)
    ("SQUEEZE", :lifted(_, some(notch))) => argument(request, 0) == some(notch)
    ("RELEASE", :lifted(_, none)) | ("SQUEEZE" | "RELEASE", :spent) | ("HANG", :hung) => true
    else => false
  }
}

// What a pipe is like once the rig has set it up. A test that was running would have had a
// different pipe for part of its time, so it starts over.
spec fn was_set(request: Request, pipe: Pipe) -> Bool {
  pipe.idle_time() == 0 and match request.command {
    "STOCK" => argument(request, 1) == some(pipe.stock)
    "PRESSURE" => argument(request, 1) == some(pipe.head)
    "LEAK" => argument(request, 1) == some(pipe.leak)
    else => false
  }
}
