import ./columns { Column }
import ./plans { Plan }
import ./register { Field }

const to_money = Plan.retype(Column { name: "amount", kind: :money })

fn set_amount(id: Str, text: Str) -> Request { :put(id, [Field { name: "amount", text }]) }

fn perform_all(edit register: Register, requests: [Request]) {
  for request in requests { _ = register.perform(request) }
}

fn migrating(ids: [Str]) -> Register {
  var register = Register([Column { name: "amount", kind: :text }])
  perform_all(edit register, ids.map(id => set_amount(id, "5")) + [:begin(to_money)])
  register
}

fn Runner.take_step(edit self, edit register: Register) -> Step {
  step = @next_step(register)
  perform_all(edit register, step.requests())
  step
}

test "batches skip the records that were edited or deleted meanwhile" {
  var register = migrating(["A", "B", "C", "D", "E", "F"]), runner = Runner(register, 2, true)
  for _ in 0..2 { expect runner.take_step(edit register) == :advance }
  expect runner.take_step(edit register) == :backfill(["A", "B"])
  perform_all(edit register, [set_amount("C", "6"), :delete("D"), set_amount("G", "7")])
  expect runner.take_step(edit register) == :backfill(["E", "F"])
  expect runner.take_step(edit register) == :switch
  expect runner.take_step(edit register) == :stay_switched
  expect rollback_requests(register) fails :has_switched(1)
}

test "a date order that's given between two batches doesn't set a runner back" {
  var register = Register([Column { name: "amount", kind: :text }])
  to_date = Plan.retype(Column { name: "amount", kind: :date })
  perform_all(edit register, ["A", "B"].map(id => set_amount(id, "3/4/2027")) + [:begin(to_date)])
  var runner = Runner(register, 1, true)
  for _ in 0..2 { expect runner.take_step(edit register) == :advance }
  expect runner.take_step(edit register) == :backfill(["A"])
  perform_all(edit register, [:order_dates(:dmy)])
  expect runner.take_step(edit register) == :backfill(["B"])
  expect runner.take_step(edit register) == :switch
  expect register.records.all((_, cells) => cells[0].spelling() == "2027-04-03")
}

test "a runner can stop short of the switch" {
  var register = migrating([]), runner = Runner(register, 2, false)
  for _ in 0..2 { expect runner.take_step(edit register) == :advance }
  expect runner.take_step(edit register) == :stay_ready
  expect rollback_requests(register) == [:roll_back]
}

test "a runner doesn't take over the migration that replaced its own" {
  var register = migrating(["A"]), runner = Runner(register, 2, true)
  perform_all(edit register, [:roll_back])
  expect rollback_requests(register).is_empty()
  perform_all(edit register, [:begin(to_money)])
  expect runner.next_step(register) fails :was_rolled_back(1)
}
