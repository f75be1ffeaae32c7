// Lemmas for `Session.end`.
part of session

// How many of the stacks that are ending have this label.
spec fn ending_as(
  watched: [Watched],
  pid: Int,
  is_over: fn(Range, Owner) -> Bool,
  label: Label,
) -> Int {
  watched.count(
    each => each.pid == pid
      and is_over(each.gauge.range, each.owner)
      and not each.is_inherited
      and each.stack().label() == label
  )
}

proof fn each_stays_or_ends(
  watched: [Watched],
  pid: Int,
  is_over: fn(Range, Owner) -> Bool,
  label: Label,
) {
  claim watched_as(watched, label)
    == watched_as(
      watched.filter(stack => stack.pid != pid or not is_over(stack.gauge.range, stack.owner)),
      label,
    ) + ending_as(watched, pid, is_over, label)
}

proof fn others_stay(watched: [Watched], pid: Int, is_over: fn(Range, Owner) -> Bool) {
  claim identical(
    watched
      .filter(stack => stack.pid != pid or not is_over(stack.gauge.range, stack.owner))
      .filter(each => each.pid != pid),
    watched.filter(each => each.pid != pid),
  )
}
