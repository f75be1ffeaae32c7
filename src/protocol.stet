// The lines that a test build sends. README.md describes them, and include/stackdepth.h sends them.
import ./pages { Address, Range }
import ./runs { Name }

// `:done` names a stack by its lowest address, since tasks may share a name.
pub type Message = task(Name, Range) | done(Address) | exit

pub table Refusal | reason: Str {
  unknown_message | "expected task LOW HIGH NAME, done LOW or exit"
  bad_address     | "an address has to be in hexadecimal, and in user space"
  empty_range     | "LOW has to be below HIGH"
  bad_name        | "a name can't be blank or have control characters"
  not_writable    | "the range isn't all writable memory, as when it includes a guard page"
}

fn parse_address(word: Str) -> Address {
  number = word.trim_prefix("0x").parse_digits(16) else fail Refusal.bad_address
  Address.of(number) else fail Refusal.bad_address
}

fn parse_task(fields: Str) -> Message {
  (low_word, some(rest)) = fields.cut(' ') else fail Refusal.unknown_message
  (high_word, some(name)) = rest.cut(' ') else fail Refusal.unknown_message
  (low, high) = (parse_address(low_word), parse_address(high_word))
  if low >= high { fail Refusal.empty_range }
  :task(Name.of(name) else fail Refusal.bad_name, Range { low, high })
}

pub fn parse(line: [u8]) -> Message {
  text = line.utf8() else fail Refusal.unknown_message
  match text.cut(' ') {
    ("task", some(fields)) => parse_task(fields)
    ("done", some(low)) => :done(parse_address(low))
    ("exit", none) => :exit
    else => fail Refusal.unknown_message
  }
}
