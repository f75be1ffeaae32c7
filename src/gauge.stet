// Follows one stack, from its announcement to its measurement.
import ./maps { Loss }
import ./pages { Range, Survey }
import ./runs { Copies, Measurement, Name, Status, is_possible }
import ./sizing { Bytes }

// What the mappings say of the main thread's stack, which is only mapped as far down as it has
// grown. It `is_locked` if its deepest touched page is locked in memory. A lock of any other stack
// brings in its last page, so the page table alone shows that.
pub data MainStack { mapped_depth: Bytes, is_locked: Bool }

// What one look at a stack found. It's `:missing` if it isn't all writable, and `:process_left` if
// its process has ended or become another program.
pub type Look = seen(Survey, MainStack?) | shared | missing(Loss) | process_left

fn Look.is_locked(self) -> Bool { self is :seen(_, some(main)) and main.is_locked }

spec fn found_lock(look: Look) -> Bool { look is :seen(_, some(MainStack { is_locked: true, .. })) }

// `status` is `:measured` until something casts doubt on `depth`. `main_at_start` is what the first
// look found of the main thread's stack, and is none for any other.
pub type Gauge {
  pub readonly task: Name,
  pub readonly range: Range,
  pub readonly depth: Bytes,
  pub readonly status: Status,
  pub readonly was_shared_page_touched: Bool = false,
  pub readonly was_locked: Bool = false,
  pub readonly copies: Copies,
  start_depth: Bytes,
  pub readonly main_at_start: MainStack?,
}
  // `start_depth` is that of the first look, and no look makes a depth smaller.
  claim @start_depth <= @depth
  claim @status is not :unchanged | :exhausted | :last_shared

  // A stack that has been found locked never passes for complete, and no other is said to be
  // locked.
  claim if @was_locked { @status is not :measured }
  claim if @status is :locked | :already_locked { @was_locked }

pub spec fn is_unmeasurable(status: Status) -> Bool { status.evidence is :unmeasurable }

// Whether this depth is within what the first look found mapped of the main stack.
spec fn Gauge.was_mapped_at_start(self, depth: Int) -> Bool {
  @main_at_start is some(main) and depth <= main.mapped_depth
}

// Returns none if the range isn't a stack at all.
pub fn Gauge.start(task: Name, range: Range, copies: Copies, look: Look) -> Gauge? {
  claim (result is none) == (look is :missing(_))
  claim if result is some(gauge) {
    (gauge.task, gauge.range, gauge.copies) == (task, range, copies)
  }

  // It's unmeasurable just if no later look could show how deep it goes.
  claim if result is some(gauge) {
    is_unmeasurable(gauge.status)
      == (look is :shared
        or (look is :seen(survey, _)
          and (survey.is_fully_present or survey.is_last_present or found_lock(look))))
  }

  // A first look that saw no pages is no evidence of a depth.
  claim if result is some(gauge) and look is :shared { gauge.status is :shared_memory }
  claim if result is some(gauge) and look is :process_left {
    gauge.status is :unfinished and gauge.depth == 0
  }

  claim if result is some(gauge) and look is :seen(survey, main) {
    gauge.depth == survey.depth
      and not gauge.was_shared_page_touched
      and (gauge.was_locked, gauge.main_at_start) == (found_lock(look), main)
      and (if survey.is_fully_present { gauge.status is :fully_present })
      and (if not survey.is_fully_present {
        if survey.is_last_present {
          gauge.status is :last_present
        } else if found_lock(look) {
          gauge.status is :already_locked
        } else {
          gauge.status is :measured
        }
      })
  }

  status: Status = match look {
    :seen(survey, _) if survey.is_fully_present => :fully_present
    :seen(survey, _) if survey.is_last_present => :last_present
    :seen(_, _) if look.is_locked() => :already_locked
    :seen(_, _) => :measured
    :shared => :shared_memory
    :process_left => :unfinished
    :missing(_) => return none
  }

  (depth, main_at_start): (Bytes, MainStack?) = if look is :seen(survey, main) {
    (survey.depth, main)
  } else {
    (0, none)
  }

  was_locked = look.is_locked()
  Gauge { task, range, depth, status, was_locked, copies, start_depth: depth, main_at_start }
}

// The depth that a look shows the task to have reached. A lock makes every mapped page present,
// even after it's lifted, and in a forked child. But only a touch makes the main stack's mapping
// grow.
fn Gauge.depth_shown(self, look: Look) -> Bytes {
  :seen(survey, _) = look else return 0
  main = @main_at_start else return survey.depth
  may_be_from_lock = (@was_locked or look.is_locked()) and survey.depth <= main.mapped_depth
  if may_be_from_lock { 0 } else { survey.depth }
}

// Notes that the task may have gone deeper than was seen. The first reason is kept.
pub fn Gauge.doubt(edit self, reason: Status) {
  proved require reason is :released | :protected | :intruded | :reannounced | :unfinished
    | :unloaded

  if @status is :measured { @status = reason }
}

pub fn Gauge.observe(edit self, look: Look) {
  claim (@task, @range, @copies) == (old @task, old @range, old @copies)
  claim @main_at_start == old @main_at_start
  claim @was_locked == (old @was_locked or found_lock(look))

  // Each look counts in full, apart from the pages that a lock may have made present.
  claim @depth
    == if look is :seen(survey, _) and not (@was_locked and @was_mapped_at_start(survey.depth)) {
      max(old @depth, survey.depth)
    } else {
      old @depth
    }

  claim @was_shared_page_touched
    == (old @was_shared_page_touched
      or (look is :seen(survey, _) and survey.is_shared_page_touched))

  // No later look clears a doubt, or makes a stack measurable.
  claim if old @status is not :measured { @status == old @status }

  // It stays complete just if all that was seen before is still there, and isn't locked.
  claim if old @status is :measured {
    if look is :seen(survey, _) and survey.depth >= old @depth and not found_lock(look) {
      @status is :measured
    } else {
      @status.evidence is :lower_bound
    }
  }

  // A new doubt gives just what this look found. Shared memory in a stack has replaced its own,
  // unless that's the main stack, which has room to grow.
  claim if old @status is :measured {
    match @status {
      :measured => true
      :released => look is :missing(:unmapped)
        or (look is :seen(survey, _) and survey.depth < old @depth)
        or (look is :shared and @main_at_start is none)
      :intruded => look is :missing(:intruded) | :shared
      :protected => look is :missing(:protected)
      :locked => found_lock(look)
      :unfinished => look is :process_left
      else => false
    }
  }

  if look is :seen(survey, _) and survey.is_shared_page_touched { @was_shared_page_touched = true }
  if look.is_locked() {
    if @status is :measured { @status = :locked }
    @was_locked = true
  }

  depth = @depth_shown(look)
  match look {
    :seen(_, _) if depth >= @depth => @depth = depth
    :seen(_, _) | :missing(:unmapped) => @doubt(:released)
    :missing(:protected) => @doubt(:protected)
    :missing(:intruded) => @doubt(:intruded)
    :shared => @doubt(if @main_at_start is none { :released } else { :intruded })
    :process_left => @doubt(:unfinished)
  }
}

// Follows the same stack in a forked child, or returns none if the child doesn't have that memory.
// The depth starts again, since a fork doesn't copy every page of the parent's page table.
pub fn Gauge.inherit(self, look: Look) -> Gauge? {
  claim (result is none) == (look is :missing(_))
  claim if result is some(heir) {
    (heir.task, heir.range, heir.copies) == (@task, @range, @copies)
      and is_unmeasurable(heir.status) == is_unmeasurable(@status)
      and if look is :seen(survey, _) {
        heir.depth
          == if heir.was_locked and @was_mapped_at_start(survey.depth) { 0 } else { survey.depth }
      } else {
        heir.status.evidence is not :complete
      }
  }

  if look is :missing(_) { return none }
  depth = @depth_shown(look)
  var heir = Gauge { ..self, depth, start_depth: min(@start_depth, depth) }
  heir.observe(look)
  heir
}

pub fn Gauge.measurement(self) -> Measurement {
  claim (result.task, result.size, result.copies) == (@task, @range.size(), @copies)
  claim result.depth == if is_unmeasurable(@status) { none } else { some(@depth) }
  claim is_unmeasurable(result.status) == is_unmeasurable(@status)
  claim (result.status.evidence is :complete)
    == (@status.evidence is :complete and @depth != @range.size() and not @was_shared_page_touched)

  claim if @was_shared_page_touched and not is_unmeasurable(@status) {
    result.status is :last_shared
  }

  // Unless its last page was touched, a doubt keeps its own reason.
  claim if @status is not :measured and not @was_shared_page_touched and @depth != @range.size() {
    result.status == @status
  }

  // `report` accepts it, given depths like those that `pages.survey` finds.
  claim if @depth < @range.size() or (@depth == @range.size() and not @was_shared_page_touched) {
    is_possible(result)
  }

  size = @range.size()
  if @status.evidence is :unmeasurable {
    return Measurement { task: @task, size, copies: @copies, status: @status, depth: none }
  }

  status: Status = if @was_shared_page_touched {
    :last_shared
  } else if @depth == size {
    :exhausted
  } else if @status is :measured and @depth == @start_depth {
    :unchanged
  } else {
    @status
  }

  Measurement { task: @task, size, copies: @copies, status, depth: @depth }
}
