// The proof that one cabinet's plan doesn't depend on the job's other cabinets.
import ../grounds
import ../job { Cabinet, Job, Name }
import ../plan { plan_job }
import ../refusal { Refusal }
import ./one_outcome

// Whatever else changes in an accepted job's cabinets, such as their thickness, one that's left as
// it was keeps its parts, and isn't refused.
pub proof fn cabinets_are_independent(before: Job, after: Job, name: Name, cabinet: Cabinet) {
  require before.settings == after.settings
  require before.cabinets.get(name) == cabinet, after.cabinets.get(name) == cabinet
  claim if plan_job(before) returns was and plan_job(after) returns now {
    now.parts.get(name) == was.parts.get(name)
  }

  claim if plan_job(before) returns _ and plan_job(after) fails refused {
    every (other, _) in refused.cabinets { other != name }
  }

  if plan_job(before) returns was and was.parts.get(name) is some(parts) {
    prove every refusal: Refusal { not grounds.is_grounded(before.settings, cabinet, refusal) } by {
      one_outcome.has_no_grounds(before.settings, cabinet, parts, refusal)
    }

    if plan_job(after) returns now and now.parts.get(name) is some(same) {
      one_outcome.is_unique(before.settings, cabinet, same, parts)
    }
  }
}
