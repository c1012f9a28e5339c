import geometry/job { Cabinet, Job, Length, Name }
import geometry/plan

fn plan_of(height: Length) -> Plan {
  cabinet = Cabinet { height, depth: 560, shelves: [], overlay: 16, hinges: 2 }
  plan.plan_job(Job { cabinets: Map.of_pairs<Name, Cabinet>([("base", cabinet)]) })
}

fn record_for(history: History, height: Length) -> List<u8> {
  history.record_for(plan_of(height), Moment.epoch()) else panic("expected a change")
}

test "each change is the next revision, even one that goes back to an earlier plan" {
  var history = History.new()
  heights: List<Length> = [720, 780, 720]
  for index, height in heights {
    expect history.replay(record_for(history, height))
    expect history.count() == index + 1
    expect history.latest?.plan == plan_of(height)
  }

  expect history.record_for(plan_of(720), Moment.epoch() + 1h) is none
}

test "a record that skips a number, repeats one or isn't a revision is refused" {
  var history = History.new()
  first = record_for(history, 720)
  expect history.replay(first)
  expect not history.replay(first)
  expect not history.replay("nonsense")

  var fresh = History.new()
  expect not fresh.replay(record_for(history, 780))
}
