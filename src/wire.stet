// The parts of a request, which is a line of words: an address, a command and its arguments.
import ./authorizations { Authorization, Discount, Expiry, Preset }
import ./commands
import ./forecourts { Address }
import ./fuels { Fuel, Grade, PerGrade }
import ./money { Limit }
import ./refusal { Refusal }
import ./ticks { ticks_per_second }

// The address of the whole forecourt.
pub const everyone = "*"

pub data Request { address: Str, command: Str, arguments: List<Str> }

pub fn split(line: [u8]) -> Request {
  text = line.utf8() else fail Refusal.unknown
  words = text.words().list()
  [address, command, ..] = words[..] else fail Refusal.unknown
  if address != everyone and not address.bytes.all(c => c.is_digit()) { fail Refusal.unknown }
  Request { address, command, arguments: copy words[2..] }
}

pub fn Request.pump(self) -> Address {
  number = @address.parse_digits(10) else fail Refusal.address
  Address.of(number) else fail Refusal.address
}

// For a command that's about the whole forecourt.
pub fn Request.no_pump(self) {
  if @address != everyone { fail Refusal.address }
}

pub fn Request.no_arguments(self) {
  if not @arguments.is_empty() { fail Refusal.args }
}

pub fn Request.one_argument(self) -> Str {
  [only] = @arguments[..] else fail Refusal.args
  only
}

pub fn Request.two_arguments(self) -> (Str, Str) {
  [first, second] = @arguments[..] else fail Refusal.args
  (first, second)
}

// Reads an amount, and the terms that follow it. Each is `name=value`, and may come once.
pub fn Request.authorization(self) -> Authorization {
  claim succeeds == commands.is_valid_authorization(self)
  claim if succeeds { commands.asks_for(self, result) }

  [cents, ..] = @arguments[..] else fail Refusal.args
  var authorization = Authorization { limit: Limit.of(number(cents)) else fail Refusal.args }
  words = @arguments[1..]
  for at, word in words {
    invariant commands.are_valid_terms(words[..at])
      and commands.are_terms_of(words[..at], authorization)

    add_term(edit authorization, word)
  }

  authorization
}

fn add_term(edit authorization: Authorization, word: Str) {
  (name, some(value)) = word.cut('=') else fail Refusal.args
  match name {
    "preset" if authorization.preset is none =>
      authorization.preset = Preset.of(number(value)) else fail Refusal.args
    "grades" if authorization.grades is none => authorization.grades = grades(value)
    "discount" if authorization.discount is none =>
      authorization.discount = Discount.of(number(value)) else fail Refusal.args
    "expires" if authorization.ticks_left is none => {
      seconds = Expiry.of(number(value)) else fail Refusal.args
      authorization.ticks_left = ticks_per_second * seconds
    }
    else => fail Refusal.args
  }
}

pub fn number(word: Str) -> Int { word.parse_digits(10) else fail Refusal.args }

pub fn grade(word: Str) -> Grade {
  octane = number(word)
  Grade.all.first_where(each => each.octane == octane) else fail Refusal.args
}

// Reads a list of different grades, such as "89,87".
fn grades(word: Str) -> PerGrade<Bool> {
  claim succeeds == commands.are_different_grades(word.parts(','))
  claim if succeeds { commands.lists_just(word.parts(','), result) }

  var named = [false; 4]
  for at, octane in word.split(',').list() {
    invariant commands.are_different_grades(word.parts(',')[..at])
    invariant commands.lists_just(word.parts(',')[..at], named)

    edit is_named = named[Int(grade(octane))]
    if is_named { fail Refusal.args }
    is_named = true
  }

  named
}

pub fn fuel(word: Str) -> Fuel { Fuel.from_name(word) else fail Refusal.args }
