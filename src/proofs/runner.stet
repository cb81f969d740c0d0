// Follows a run from any stage to its end, as `migrate run` does but in memory.
part of runner

// This gets smaller with each step.
spec fn Runner.work_left(self, register: Register) -> Int {
  match register.migration?.stage {
    none => 0
    some(:hidden) => register.records.size + 4
    some(:mirrored) => register.records.size + 3
    some(:backfilling) if register.is_backfilled() => 1
    some(:backfilling) if @queue.is_empty() => register.records.size + 2
    some(:backfilling) => @queue.size + 1
  }
}

// The run has ended as it should, given whether it was asked to switch.
spec fn has_finished(register: Register, number: Int, may_switch: Bool) -> Bool {
  if may_switch {
    register.migration is none and register.history.get(number - 1)?.outcome == :switched
  } else {
    register.is_ready()
  }
}

// Performs the next step's requests. Only a batch has more than one, and so needs a loop.
fn Runner.follow_step(edit self, edit register: Register) -> Step {
  proved require register.is_sound() and @is_in_step(register)

  claim register.is_sound()
  claim if fails { fails :held_off(named) and register.is_held_off_by(named) }
  claim if succeeds and result.is_last() { has_finished(register, @number, @may_switch) }
  claim if succeeds and not result.is_last() { @is_in_step(register) }
  claim if succeeds and not result.is_last() {
    @work_left(register) < (old self).work_left(old register)
  }

  step = @next_step(register)
  requests = step.requests()
  if step is :backfill(ids) {
    for at, request in requests {
      invariant register.is_sound() and register.migration?.stage == :backfilling
      invariant identical(register.records, old register.records)
        and register.history.size == old register.history.size
      invariant every id: Text {
        if register.needs_backfill(id) {
          (old register).needs_backfill(id) and not ids[..at].has(id)
        }
      }

      _ = register.perform(request)
    }
  } else if requests is [request] {
    _ = register.perform(request)
  }

  step
}

// A new runner finishes any migration that's under way, or names the records that won't convert.
// Between its steps, other people make the `edits`, a list at a time.
pub fn run_to_the_end(
  edit register: Register,
  batch_size: BatchSize,
  may_switch: Bool,
  edits: [List<Request>],
) {
  proved require register.is_sound() and register.migration is not none

  claim terminates
  claim succeeds or fails :held_off(_)
  claim if succeeds {
    has_finished(register, old register.history.size + 1, may_switch)
  }

  claim if fails :held_off(named) { register.is_held_off_by(named) }

  var runner = Runner(register, batch_size, may_switch), made: Size = 0
  loop {
    // Neither the runner's own steps nor other people's edits put its queue out of date.
    invariant register.is_sound() and runner.is_in_step(register) and made <= edits.size
    decreases (edits.size - made, runner.work_left(register))

    if runner.follow_step(edit register).is_last() { return }
    if made < edits.size {
      for request in edits[made] {
        invariant register.is_sound() and runner.is_in_step(register)

        if not request.begins_or_ends_migration() {
          _ = register.perform(request) catch _ {}
        }
      }

      made += 1
    }
  }
}
