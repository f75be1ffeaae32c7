// Follows one stack, from its announcement to its measurement.
import ./maps { Loss }
import ./pages { Range, Survey }
import ./runs { Copies, Measurement, Name, Status, is_possible }
import ./sizing { Bytes }

// What one look at a stack found. It's `:missing` if it isn't all writable, and `:gone` if its
// process has ended or become another program.
pub type Look = seen(Survey) | shared | missing(Loss) | gone

// `status` is `:measured` until something casts doubt on `depth`.
pub type Gauge {
  pub readonly task: Name,
  pub readonly range: Range,
  pub readonly depth: Bytes,
  pub readonly status: Status,
  pub readonly was_shared_page_touched: Bool = false,
  pub readonly was_locked: Bool = false,
  pub readonly copies: Copies,
  start_depth: Bytes,
  pub readonly start_mapped_depth: Bytes = 0,
}
  // `start_depth` is that of the first look, and no look makes a depth smaller.
  claim @start_depth <= @depth
  claim @status is not :unchanged | :exhausted | :last_shared

  // A stack that has been found locked never passes for complete, and no other is said to be
  // locked.
  claim if @was_locked { @status is not :measured }
  claim if @status is :locked | :already_locked { @was_locked }

pub spec fn is_unmeasurable(status: Status) -> Bool { status.evidence is :unmeasurable }

// Returns none if the range isn't a stack at all.
pub fn Gauge.start(task: Name, range: Range, copies: Copies, look: Look) -> Gauge? {
  claim (result is none) == (look is :missing(_))
  claim if result is some(gauge) {
    (gauge.task, gauge.range, gauge.copies) == (task, range, copies)
  }

  // It's unmeasurable just if no later look could show how deep it goes.
  claim if result is some(gauge) {
    is_unmeasurable(gauge.status)
      == (look is :shared
        or (look is :seen(survey)
          and (survey.is_fully_present or survey.is_last_present or survey.is_locked)))
  }

  // A first look that saw no pages is no evidence of a depth.
  claim if result is some(gauge) and look is :shared { gauge.status is :shared_memory }
  claim if result is some(gauge) and look is :gone {
    gauge.status is :unfinished and gauge.depth == 0
  }

  claim if result is some(gauge) and look is :seen(survey) {
    gauge.depth == survey.depth
      and not gauge.was_shared_page_touched
      and (gauge.was_locked, gauge.start_mapped_depth) == (survey.is_locked, survey.mapped_depth)
      and (if survey.is_fully_present { gauge.status is :fully_present })
      and (if not survey.is_fully_present {
        if survey.is_last_present {
          gauge.status is :last_present
        } else if survey.is_locked {
          gauge.status is :already_locked
        } else {
          gauge.status is :measured
        }
      })
  }

  status: Status = match look {
    :seen(survey) if survey.is_fully_present => :fully_present
    :seen(survey) if survey.is_last_present => :last_present
    :seen(survey) if survey.is_locked => :already_locked
    :seen(_) => :measured
    :shared => :shared_memory
    :gone => :unfinished
    :missing(_) => return none
  }

  first = if look is :seen(survey) { survey } else { Survey {} }
  Gauge {
    task,
    range,
    depth: first.depth,
    status,
    was_locked: first.is_locked,
    copies,
    start_depth: first.depth,
    start_mapped_depth: first.mapped_depth,
  }
}

// The depth that a look shows the task to have reached. A lock makes every mapped page present,
// even after it's lifted, and in a forked child. But only a touch makes the main stack's mapping
// grow.
fn Gauge.depth_shown(self, look: Look) -> Bytes {
  :seen(survey) = look else return 0
  if (@was_locked or survey.is_locked) and survey.depth <= @start_mapped_depth {
    0
  } else {
    survey.depth
  }
}

// Notes that the task may have gone deeper than was seen. The first reason is kept.
pub fn Gauge.doubt(edit self, reason: Status) {
  proved require reason is :released | :protected | :intruded | :reannounced | :unfinished
    | :unloaded

  if @status is :measured { @status = reason }
}

pub fn Gauge.observe(edit self, look: Look) {
  claim (@task, @range, @copies) == (old @task, old @range, old @copies)
  claim @start_mapped_depth == old @start_mapped_depth
  claim @was_locked == (old @was_locked or (look is :seen(survey) and survey.is_locked))

  // Each look counts in full, apart from the pages that a lock may have made present.
  claim @depth
    == if look is :seen(survey) and (not @was_locked or survey.depth > @start_mapped_depth) {
      max(old @depth, survey.depth)
    } else {
      old @depth
    }

  claim @was_shared_page_touched
    == (old @was_shared_page_touched or (look is :seen(survey) and survey.is_shared_page_touched))

  // No later look clears a doubt, or makes a stack measurable.
  claim if old @status is not :measured { @status == old @status }

  // It stays complete just if all that was seen before is still there, and isn't locked.
  claim if old @status is :measured {
    if look is :seen(survey) and survey.depth >= old @depth and not survey.is_locked {
      @status is :measured
    } else {
      @status.evidence is :lower_bound
    }
  }

  // A new doubt gives just what this look found. Shared memory in a stack has replaced its own,
  // unless that stack has room to grow.
  claim if old @status is :measured {
    match @status {
      :measured => true
      :released => look is :missing(:unmapped)
        or (look is :seen(survey) and survey.depth < old @depth)
        or (look is :shared and @start_mapped_depth == 0)
      :intruded => look is :missing(:intruded) | :shared
      :protected => look is :missing(:protected)
      :locked => look is :seen(survey) and survey.is_locked
      :unfinished => look is :gone
      else => false
    }
  }

  if look is :seen(survey) and survey.is_shared_page_touched { @was_shared_page_touched = true }
  if look is :seen(survey) and survey.is_locked {
    if @status is :measured { @status = :locked }
    @was_locked = true
  }

  depth = @depth_shown(look)
  match look {
    :seen(_) if depth >= @depth => @depth = depth
    :seen(_) | :missing(:unmapped) => @doubt(:released)
    :missing(:protected) => @doubt(:protected)
    :missing(:intruded) => @doubt(:intruded)
    :shared => @doubt(if @start_mapped_depth > 0 { :intruded } else { :released })
    :gone => @doubt(:unfinished)
  }
}

// Follows the same stack in a forked child, or returns none if the child doesn't have that memory.
// The depth starts again, since a fork doesn't copy every page of the parent's page table.
pub fn Gauge.inherit(self, look: Look) -> Gauge? {
  claim (result is none) == (look is :missing(_))
  claim if result is some(heir) {
    (heir.task, heir.range, heir.copies) == (@task, @range, @copies)
      and is_unmeasurable(heir.status) == is_unmeasurable(@status)
      and if look is :seen(survey) {
        heir.depth
          == if heir.was_locked and survey.depth <= @start_mapped_depth { 0 } else { survey.depth }
      } else {
        heir.status.evidence is not :complete
      }
  }

  if look is :missing(_) { return none }
  depth = @depth_shown(look)
  var heir = Gauge { ..self, depth, start_depth: min(@start_depth, depth) }
  heir.observe(look)
  heir
}

pub fn Gauge.measurement(self) -> Measurement {
  claim (result.task, result.size, result.copies) == (@task, @range.size(), @copies)
  claim result.depth == if is_unmeasurable(@status) { none } else { some(@depth) }
  claim is_unmeasurable(result.status) == is_unmeasurable(@status)
  claim (result.status.evidence is :complete)
    == (@status.evidence is :complete and @depth != @range.size() and not @was_shared_page_touched)

  claim if @was_shared_page_touched and not is_unmeasurable(@status) {
    result.status is :last_shared
  }

  // Unless its last page was touched, a doubt keeps its own reason.
  claim if @status is not :measured and not @was_shared_page_touched and @depth != @range.size() {
    result.status == @status
  }

  // `report` accepts it, given depths like those that `pages.survey` finds.
  claim if @depth < @range.size() or (@depth == @range.size() and not @was_shared_page_touched) {
    is_possible(result)
  }

  size = @range.size()
  if @status.evidence is :unmeasurable {
    return Measurement { task: @task, size, copies: @copies, status: @status, depth: none }
  }

  status: Status = if @was_shared_page_touched {
    :last_shared
  } else if @depth == size {
    :exhausted
  } else if @status is :measured and @depth == @start_depth {
    :unchanged
  } else {
    @status
  }

  Measurement { task: @task, size, copies: @copies, status, depth: @depth }
}
