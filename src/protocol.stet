// The lines that a test build sends. README.md has `task`, `done` and `exit`. The others are only
// for include/stackdepth.h.
import ./pages { Address, Range }
import ./runs { Name }

// A number that the header chooses, which is only compared with others.
pub type Id = Address

// A stack has a `thread` if it's that thread's own, and a `library` if it can only be measured
// while that library is loaded.
pub data Owner { thread: Id? = none, library: Id? = none }

// `:done` names a stack by its lowest address, since tasks may share a name. A fork has three
// messages, which share a ticket, and the last two may come in either order.
pub type Message =
  | task(Name, Range, Owner)
  | done(Address)
  | exit
  | unload(library: Id)
  | forking(ticket: Id, thread: Id)
  | forked(ticket: Id, has_failed: Bool)
  | child(ticket: Id)

pub table Refusal | reason: Str {
  unknown_message | "expected task LOW HIGH NAME, done LOW or exit"
  bad_address     | "an address has to be in hexadecimal, and in user space"
  empty_range     | "LOW has to be below HIGH"
  bad_name        | "a name can't be blank or have control characters"
  not_writable    | "the range isn't all writable memory, as when it includes a guard page"
  unknown_fork    | "no fork has that ticket"
}

fn parse_address(word: Str) -> Address {
  number = word.trim_prefix("0x").parse_digits(16) else fail Refusal.bad_address
  Address.of(number) else fail Refusal.bad_address
}

fn parse_optional_id(word: Str) -> Id? {
  id = parse_address(word)
  if id == 0 { none } else { id }
}

fn parse_pair(fields: Str) -> (Id, Id) {
  (first, some(second)) = fields.cut(' ') else fail Refusal.unknown_message
  (parse_address(first), parse_address(second))
}

fn parse_task(fields: Str, owner: Owner) -> Message {
  (low_word, some(rest)) = fields.cut(' ') else fail Refusal.unknown_message
  (high_word, some(name)) = rest.cut(' ') else fail Refusal.unknown_message
  (low, high) = (parse_address(low_word), parse_address(high_word))
  if low >= high { fail Refusal.empty_range }
  :task(Name.of(name) else fail Refusal.bad_name, Range { low, high }, owner)
}

fn parse_owned_task(fields: Str) -> Message {
  (thread, some(rest)) = fields.cut(' ') else fail Refusal.unknown_message
  (library, some(task)) = rest.cut(' ') else fail Refusal.unknown_message
  parse_task(task, Owner { thread: parse_optional_id(thread), library: parse_optional_id(library) })
}

pub fn parse(line: [u8]) -> Message {
  text = line.utf8() else fail Refusal.unknown_message
  match text.cut(' ') {
    ("task", some(fields)) => parse_task(fields, Owner {})
    ("stack", some(fields)) => parse_owned_task(fields)
    ("done", some(low)) => :done(parse_address(low))
    ("exit", none) => :exit
    ("unload", some(library)) => :unload(parse_address(library))
    ("forking", some(fields)) => {
      (ticket, thread) = parse_pair(fields)
      :forking(ticket, thread)
    }
    ("forked", some(fields)) => {
      (ticket, errno) = parse_pair(fields)
      :forked(ticket, errno != 0)
    }
    ("child", some(ticket)) => :child(parse_address(ticket))
    else => fail Refusal.unknown_message
  }
}
