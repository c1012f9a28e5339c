// A job's revisions as journal records, and the rule for their numbers.
pub module

import bytes { Bytes }
import geometry/plan { Plan }

pub type Number = Int where it >= 1

// A revision keeps its patterns as well as its job, so it prints as it was bored even after the
// planner has changed.
pub data Revision { number: Number, saved_at: Moment, plan: Plan }

Revision is Bytes { is_saved = true }

// What has been replayed of a journal. It holds one revision, however many there are.
pub type History { pub readonly latest: Revision? = none }

pub fn History.new() -> History { History {} }

pub fn History.count(self) -> Int { @latest?.number else 0 }

// Takes the journal's next record. Returns false unless that's the next revision.
pub fn History.replay(edit self, record: [u8]) -> Bool {
  claim if result { @count() == (old self).count() + 1 } else { identical(self, old self) }
  claim every revision: Revision {
    if bytes.spells(record, revision) {
      result == (revision.number == (old self).count() + 1) and (if result { @latest == revision })
    }
  }

  revision = bytes.try_decode<Revision>(record) else return false
  if revision.number - 1 != @count() { return false }
  @latest = revision
  true
}

// Returns the record that saves `plan` as the next revision, or none if it's the latest already.
pub fn History.record_for(self, plan: Plan, now: Moment) -> List<u8>? {
  claim (result is none) == (@latest is some(latest) and latest.plan == plan)
  claim if result is some(record) {
    bytes.spells(record, Revision { number: @count() + 1, saved_at: now, plan })
  }

  if @latest is some(latest) and latest.plan == plan { return none }
  bytes.encode(Revision { number: @count() + 1, saved_at: now, plan })
}
