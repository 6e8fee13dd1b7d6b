// How volunteers earn and lose the standing to review.
import json { Json }
import ./square { Approval }
import ./volunteer { Volunteer }

pub type Threshold = Int where it >= 1
pub type Percent = Int where 0 <= it <= 100

// The coordinator's rules. With their defaults, the two percentages have no effect.
pub data Rules {
  // A volunteer may review while they have this many approvals of their own mapping,
  approvals_to_promote: Threshold,

  // and at most this share of the verdicts on it are rejections.
  max_rejected_percent: Percent = 100,

  // A reviewer is demoted once this many of their approvals have been overturned,
  overturns_to_demote: Threshold,

  // if that's more than this share of the approvals that they gave.
  max_overturned_percent: Percent = 0,
}

pub Rules is Json

// What a volunteer has done since they were last demoted.
pub data Record {
  is_appointed: Bool = false,

  // Who gave each approval of their mapping, by the approval's number.
  credits: Map<Int, Volunteer> = Map(),
  rejections: Size = 0,
  approvals_given: Size = 0,

  // The numbers of their approvals that were overturned. One approval counts once, however many of
  // its square's quarters are rejected.
  overturned: Set<Int> = Set(),
  demotions: Size = 0,
}

pub fn Rules.qualifies(self, record: Record) -> Bool {
  // Nobody reviews without the coordinator's word or some approved work.
  claim if result { record.is_appointed or not record.credits.is_empty() }

  approvals = record.credits.size
  record.is_appointed
    or (approvals >= @approvals_to_promote
      and record.rejections * 100 <= @max_rejected_percent * (approvals + record.rejections))
}

pub fn Rules.demotes(self, record: Record) -> Bool {
  overturns = record.overturned.size
  overturns >= @overturns_to_demote
    and overturns * 100 > @max_overturned_percent * record.approvals_given
}

// Standing is worked out from the records each time, so it can't be stale.
pub type Roster { pub readonly rules: Rules, pub readonly records: Map<Volunteer, Record> }

pub fn Roster.new(rules: Rules, first_reviewers: [Volunteer]) -> Roster {
  Roster {
    rules,
    records: Map.of(first_reviewers, reviewer => (reviewer, Record { is_appointed: true })),
  }
}

pub fn Roster.is_qualified(self, volunteer: Volunteer) -> Bool {
  @records.get(volunteer) is some(record) and @rules.qualifies(record)
}

pub spec fn Roster.demotions(self, volunteer: Volunteer) -> Int {
  if @records.get(volunteer) is some(record) { record.demotions } else { 0 }
}

fn Roster.record(edit self, volunteer: Volunteer) -> edit Record {
  @records.get_or_insert(volunteer, Record {})
}

pub fn Roster.enroll(edit self, volunteer: Volunteer) { _ = @record(volunteer) }

pub fn Roster.add_approval(edit self, approval: Approval) {
  @record(approval.mapper).credits[approval.number] = approval.reviewer
  @record(approval.reviewer).approvals_given += 1
}

pub fn Roster.add_rejection(edit self, mapper: Volunteer) { @record(mapper).rejections += 1 }

// Takes back the credit for an approval that `challenger` has rejected, and returns whether that
// demoted its reviewer. Correcting one's own mistake isn't held against a reviewer.
pub fn Roster.overturn(edit self, approval: Approval, challenger: Volunteer) -> Bool {
  claim if result { not @is_qualified(approval.reviewer) }
  claim every volunteer: Volunteer {
    @demotions(volunteer)
      == (old self).demotions(volunteer)
        + if result and volunteer == approval.reviewer { 1 } else { 0 }
  }

  @record(approval.mapper).credits.swap_remove(approval.number)
  if challenger == approval.reviewer { return false }

  @record(approval.reviewer).overturned.add(approval.number)
  is_demoted = @rules.demotes(@records[approval.reviewer])
  if is_demoted { @demote(approval.reviewer) }
  is_demoted
}

// Nobody keeps credit from this reviewer, who has to earn their standing from nothing.
fn Roster.demote(edit self, reviewer: Volunteer) {
  for _, edit record in @records { record.credits.retain((_, giver) => giver != reviewer) }
  edit record = @record(reviewer)
  record = Record { demotions: record.demotions + 1 }
}
