// Chooses a migration's next step. All progress is in the register, so a new runner resumes
// wherever an earlier one stopped, and several may run at once.
part proofs/runner

import ./refusals { Refusal }
import ./register { Register, Request }

pub type BatchSize = Int where it >= 1

pub type Step =
  | advance
  | backfill(ids: List<Text>)
  | switch
  | stay_ready     // Only the switch is left, and it wasn't asked for.
  | stay_switched  // Another process has made the switch.

pub fn Step.requests(self) -> List<Request> {
  claim result.has(:switch) == (self is :switch)

  match self {
    :advance => [:advance]
    :backfill(ids) => ids.map(id => Request.backfill(id))
    :switch => [:switch]
    :stay_ready | :stay_switched => []
  }
}

pub fn Step.is_last(self) -> Bool { self is :switch | :stay_ready | :stay_switched }

// A runner keeps to the migration with its number. If that one is rolled back and another begins,
// it mustn't carry the other past the point of no return.
pub type Runner { number: Size, batch_size: BatchSize, may_switch: Bool, queue: List<Text> = [] }
  claim every method { @number == old @number and @may_switch == old @may_switch }

// Every record that backfill has yet to convert is in the queue.
spec fn Runner.has_queued_all(self, register: Register) -> Bool {
  every id: Text {
    if register.needs_backfill(id) { @queue.has(id) }
  }
}

// Its migration is under way, and it has either listed the ids during backfill or not yet begun to.
spec fn Runner.is_in_step(self, register: Register) -> Bool {
  register.migration is some(migration)
    and @number == register.history.size + 1
    and (@queue.is_empty() or (migration.stage is :backfilling and @has_queued_all(register)))
}

// The batch has come off the queue, and between them they have all that's left to convert.
spec fn Runner.has_taken(self, batch: [Text], was: Runner, register: Register) -> Bool {
  @queue.size + batch.size
      <= (if was.queue.is_empty() { register.records.size } else { was.queue.size })
    and (every id in batch { register.needs_backfill(id) })
    and every id: Text {
      if register.needs_backfill(id) { batch.has(id) or @queue.has(id) }
    }
}

// A command that isn't given a number is for whichever migration is latest.
fn chosen_number(register: Register, given: Size?) -> Size {
  if given is some(number) { return number }
  if register.migration_count() == 0 { fail Refusal.not_migrating }
  register.migration_count()
}

pub fn Runner.new(
  register: Register,
  batch_size: BatchSize,
  may_switch: Bool,
  given: Size? = none,
) -> Runner {
  claim if given is some(number) { succeeds and result.number == number }

  Runner { number: chosen_number(register, given), batch_size, may_switch }
}

pub fn Runner.next_step(edit self, register: Register) -> Step {
  claim if succeeds and result is :switch { @may_switch }

  // It only makes requests while the migration with its number is the one under way.
  claim if succeeds and result is not :stay_switched { register.is_under_way(@number) }

  // It does nothing more once its own migration has ended, whatever has begun since.
  claim if register.outcome_of(@number) is some(outcome) {
    if outcome is :switched {
      succeeds and result is :stay_switched
    } else {
      fails :was_rolled_back(_)
    }
  }

  // It's only stopped by the records that won't convert, and only ends once there are none.
  claim if register.drafts_are_current() and (old self).is_in_step(register) {
    if fails {
      fails :held_off(named) and register.is_held_off_by(named)
    } else {
      match result {
        :advance => register.migration?.stage != :backfilling and @queue.is_empty()
        :backfill(ids) => register.migration?.stage == :backfilling
          and ids.size > 0
          and @has_taken(ids, old self, register)
        :switch => @may_switch and register.is_ready()
        :stay_ready => not @may_switch and register.is_ready()
        :stay_switched => false
      }
    }
  }

  match register.find_migration(@number).standing {
    :ended(:switched) => return :stay_switched
    :ended(:rolled_back) => fail Refusal.was_rolled_back(@number)
    :under_way => {}
  }

  if register.migration?.stage != :backfilling { return :advance }
  batch = @next_batch(register)
  if not batch.is_empty() { return :backfill(batch) }
  register.check_ready()
  if @may_switch { :switch } else { :stay_ready }
}

// Mirrored writes never leave a record unconverted, so one list of the ids will do for the whole
// backfill. Any of them may have been edited or deleted since it was made.
fn Runner.next_batch(edit self, register: Register) -> List<Text> {
  claim if old @queue.is_empty() or (old self).has_queued_all(register) {
    @has_taken(result, old self, register)
  }

  claim result.size > 0 or @queue.is_empty()

  if @queue.is_empty() { @queue = register.records.keys().reversed() }
  var batch = List<Text>()
  while batch.size < @batch_size and @queue.pop() is some(id) {
    if register.needs_backfill(id) { batch.push(id) }
  }

  batch
}

// Rolling back twice does no harm, so that it's safe to try again after a kill.
pub fn rollback_requests(register: Register, given: Size? = none) -> List<Request> {
  claim if given is none and register.migration is not none { succeeds and result == [:roll_back] }
  claim if given is none and register.migration is none and succeeds {
    result.is_empty() and register.history.last()?.outcome == :rolled_back
  }

  // Given a number, it rolls back that migration or none.
  claim if given is some(wanted) {
    if register.is_under_way(wanted) {
      succeeds and result == [:roll_back]
    } else {
      succeeds == (register.history.get(wanted - 1)?.outcome == :rolled_back)
        and if succeeds { result.is_empty() }
    }
  }

  number = chosen_number(register, given)
  match register.find_migration(number).standing {
    :ended(:switched) => fail Refusal.has_switched(number)
    :ended(:rolled_back) => []
    :under_way => [:roll_back]
  }
}
