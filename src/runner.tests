import ./columns { Column }
import ./helpers { set_amount }
import ./plans { Plan }

const to_money = Plan.retype(Column { name: "amount", kind: :money })

fn migrating(ids: [Str]) -> Register {
  var register = Register([Column { name: "amount", kind: :text }])
  _ = register.perform_each(ids.map(id => set_amount(id, "5")) + [:begin(to_money)])
  register
}

fn Runner.take_step(edit self, edit register: Register) -> Step {
  step = @next_step(register)
  _ = register.perform_each(step.requests())
  step
}

test "batches skip the records that were edited or deleted meanwhile" {
  var register = migrating(["A", "B", "C", "D", "E", "F"]), runner = Runner(register, 2, true)
  for _ in 0..2 { expect runner.take_step(edit register) == :advance }
  expect runner.take_step(edit register) == :backfill(["A", "B"])
  _ = register.perform_each([set_amount("C", "6"), :delete("D"), set_amount("G", "7")])
  expect runner.take_step(edit register) == :backfill(["E", "F"])
  expect runner.take_step(edit register) == :switch
  expect runner.take_step(edit register) == :stay_switched
  expect rollback_requests(register) fails :has_switched(1)
}

test "a date order that's given between two batches doesn't set a runner back" {
  var register = Register([Column { name: "amount", kind: :text }])
  to_date = Plan.retype(Column { name: "amount", kind: :date })
  _ = register.perform_each(["A", "B"].map(id => set_amount(id, "3/4/2027")) + [:begin(to_date)])
  var runner = Runner(register, 1, true)
  for _ in 0..2 { expect runner.take_step(edit register) == :advance }
  expect runner.take_step(edit register) == :backfill(["A"])
  _ = register.perform_each([:order_dates(:dmy)])
  expect runner.take_step(edit register) == :backfill(["B"])
  expect runner.take_step(edit register) == :switch
  expect register.records.all((_, cells) => cells[0].spelling() == "2027-04-03")
}

test "a runner can stop short of the switch" {
  var register = migrating([]), runner = Runner(register, 2, false)
  for _ in 0..2 { expect runner.take_step(edit register) == :advance }
  expect runner.take_step(edit register) == :stay_ready
  expect rollback_requests(register) == [:roll_back]
}

test "a runner doesn't take over the migration that replaced its own" {
  var register = migrating(["A"]), runner = Runner(register, 2, true)
  _ = register.perform_each([:roll_back])
  expect rollback_requests(register).is_empty()
  _ = register.perform_each([:begin(to_money)])
  expect runner.next_step(register) fails :was_rolled_back(1)
}
