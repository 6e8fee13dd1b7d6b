// How volunteers earn and lose the standing to review.
import json { Json }
import ./credits { Credit, Credits }
import ./square { Approval, Piece }
import ./volunteer { Volunteer }

pub type Threshold = Int where it >= 1
pub type Percent = Int where 0 <= it <= 100

// The coordinator's rules. With their defaults, the percentages have no effect.
pub data Rules {
  // A volunteer may review while this many pieces of their work are approved,
  approvals_to_promote: Threshold,

  // and their rejections are at most this share of those pieces and the rejections together.
  max_rejected_percent: Percent = 100,

  // A reviewer is demoted once this many of their approvals have been overturned,
  overturns_to_demote: Threshold,

  // if that's more than this share of the approvals that they gave.
  max_overturned_percent: Percent = 0,

  // This share of the trusted area that each reviewer approved should be confirmed.
  recheck_percent: Percent = 0,
}

pub Rules is Json

// What a volunteer has done since they were last demoted.
pub data Record {
  is_appointed: Bool = false,
  credits: Credits = Credits.new(),
  rejections: Size = 0,
  approvals_given: Size = 0,  // Their confirmations count as approvals, here and below.

  // The numbers of their approvals that were overturned. One approval counts once, however many of
  // its square's quarters are rejected.
  overturned: Set<Int> = Set(),
  demotions: Size = 0,
}

pub fn Rules.qualifies(self, record: Record) -> Bool {
  claim result == @is_good_enough(record)

  // Nobody reviews without the coordinator's word or some approved work.
  claim if result {
    record.is_appointed or not record.credits.by_approval.is_empty()
  }

  approved = record.credits.approved_pieces()
  record.is_appointed
    or (approved >= @approvals_to_promote
      and record.rejections * 100 <= @max_rejected_percent * (approved + record.rejections))
}

pub fn Rules.demotes(self, record: Record) -> Bool {
  claim result == @are_too_many(record.overturned.size, record.approvals_given)

  // Nobody is demoted whose approvals have all held up.
  claim if result { not record.overturned.is_empty() }

  overturns = record.overturned.size
  overturns >= @overturns_to_demote
    and overturns * 100 > @max_overturned_percent * record.approvals_given
}

// Standing is worked out from the records each time, so it can't be stale.
pub type Roster { pub readonly rules: Rules, pub readonly records: Map<Volunteer, Record> }

pub fn Roster.new(rules: Rules, first_reviewers: [Volunteer]) -> Roster {
  claim result.rules == rules
  claim every volunteer: Volunteer {
    result.record_of(volunteer) == Record { is_appointed: first_reviewers.has(volunteer) }
  }

  Roster {
    rules,
    records: Map.of(first_reviewers, reviewer => (reviewer, Record { is_appointed: true })),
  }
}

pub fn Roster.is_qualified(self, volunteer: Volunteer) -> Bool {
  claim result == @rules.is_good_enough(@record_of(volunteer))

  @records.get(volunteer) is some(record) and @rules.qualifies(record)
}

pub spec fn Roster.demotions(self, volunteer: Volunteer) -> Int {
  if @records.get(volunteer) is some(record) { record.demotions } else { 0 }
}

fn Roster.record(edit self, volunteer: Volunteer) -> edit Record {
  @records.get_or_insert(volunteer, Record {})
}

pub fn Roster.enroll(edit self, volunteer: Volunteer) {
  claim @has_same_records(old self)

  _ = @record(volunteer)
}

pub fn Roster.add_approval(edit self, approval: Approval, piece: Piece) {
  proved require @record_of(approval.mapper).credit(approval.number) is none
  claim @follows_approval(old self, approval, piece)

  credit = Credit { reviewer: approval.reviewer, piece }
  @record(approval.mapper).credits.add(approval.number, credit)
  @record(approval.reviewer).approvals_given += 1
}

pub fn Roster.add_confirmation(edit self, reviewer: Volunteer) {
  claim @follows_confirmation(old self, reviewer)

  @record(reviewer).approvals_given += 1
}

pub fn Roster.add_rejection(edit self, mapper: Volunteer) {
  claim @follows_rejection(old self, mapper)

  @record(mapper).rejections += 1
}

// Takes back the credit for an approval that `challenger` has rejected, and returns whether that
// demoted its reviewer. Correcting one's own mistake isn't held against a reviewer. A
// confirmation is overturned in the same way, and has no credit to take back.
pub fn Roster.overturn(edit self, approval: Approval, challenger: Volunteer) -> Bool {
  claim result == (old self).would_demote(approval, challenger)
  claim @follows_overturn(old self, approval, challenger)
  claim if result { not @is_qualified(approval.reviewer) }
  claim every volunteer: Volunteer {
    @demotions(volunteer)
      == (old self).demotions(volunteer)
        + if result and volunteer == approval.reviewer { 1 } else { 0 }
  }

  @record(approval.mapper).credits.take_back(approval.number)
  if challenger == approval.reviewer { return false }

  @record(approval.reviewer).overturned.add(approval.number)
  is_demoted = @rules.demotes(@records[approval.reviewer])
  if is_demoted { @demote(approval.reviewer) }
  is_demoted
}

// Nobody keeps credit from this reviewer, who has to earn their standing from nothing.
fn Roster.demote(edit self, reviewer: Volunteer) {
  claim @rules == old @rules
  claim @record_of(reviewer) == Record { demotions: @demotions(reviewer) }
  claim @demotions(reviewer) == (old self).demotions(reviewer) + 1
  claim every volunteer: Volunteer {
    if volunteer != reviewer {
      is_without_credits_from(@record_of(volunteer), (old self).record_of(volunteer), reviewer)
    }
  }

  for _, edit record in @records { record.forget_credits_from(reviewer) }
  edit record = @record(reviewer)
  record = Record { demotions: record.demotions + 1 }
}

fn Record.forget_credits_from(edit self, reviewer: Volunteer) {
  claim is_without_credits_from(self, old self, reviewer)

  @credits.take_back_from(reviewer)
}

// The rest are the terms that the claims use. They call none of the code above.

// Someone who isn't in the log yet has an empty record.
pub spec fn Roster.record_of(self, volunteer: Volunteer) -> Record {
  @records.get(volunteer) else Record {}
}

pub spec fn Record.credit(self, approval: Int) -> Credit? { @credits.by_approval.get(approval) }

// It's rounded up, so a share that's only just over a limit is still over it.
spec fn percent(part: Int, whole: Int) -> Int { (100 * part).ceil_div(max(whole, 1)) }

pub spec fn Rules.is_good_enough(self, record: Record) -> Bool {
  if record.is_appointed { return true }
  approved = record.credits.approved_pieces()
  approved >= @approvals_to_promote
    and percent(record.rejections, approved + record.rejections) <= @max_rejected_percent
}

spec fn Rules.are_too_many(self, overturns: Int, approvals: Int) -> Bool {
  overturns >= @overturns_to_demote
    and (approvals == 0 or percent(overturns, approvals) > @max_overturned_percent)
}

pub spec fn Roster.would_demote(self, approval: Approval, challenger: Volunteer) -> Bool {
  record = @record_of(approval.reviewer)
  overturns = record.overturned.size + one_if(not record.overturned.has(approval.number))
  challenger != approval.reviewer and @rules.are_too_many(overturns, record.approvals_given)
}

spec fn one_if(condition: Bool) -> Int {
  if condition { 1 } else { 0 }
}

pub spec fn Roster.has_same_records(self, before: Roster) -> Bool {
  @rules == before.rules and every volunteer: Volunteer {
    identical(@record_of(volunteer), before.record_of(volunteer))
  }
}

// The mapper gains a credit in that piece, the reviewer has given one more approval, and that's
// all.
pub spec fn Roster.follows_approval(
  self,
  before: Roster,
  approval: Approval,
  piece: Piece,
) -> Bool {
  @rules == before.rules and every volunteer: Volunteer {
    (was, now) = (before.record_of(volunteer), @record_of(volunteer))
    is_mapper = volunteer == approval.mapper
    identical(now, Record { ..was, credits: now.credits, approvals_given: now.approvals_given })
      and now.approvals_given == was.approvals_given + one_if(volunteer == approval.reviewer)
      and (is_mapper or identical(now.credits, was.credits))
      and every number: Int {
        now.credit(number)
          == if is_mapper and number == approval.number {
            Credit { reviewer: approval.reviewer, piece }
          } else {
            was.credit(number)
          }
      }
  }
}

// The reviewer has given one more approval, and that's all.
pub spec fn Roster.follows_confirmation(self, before: Roster, reviewer: Volunteer) -> Bool {
  @rules == before.rules and every volunteer: Volunteer {
    (was, now) = (before.record_of(volunteer), @record_of(volunteer))
    identical(now, Record { ..was, approvals_given: now.approvals_given })
      and now.approvals_given == was.approvals_given + one_if(volunteer == reviewer)
  }
}

// The mapper has one more rejection, and that's all.
pub spec fn Roster.follows_rejection(self, before: Roster, mapper: Volunteer) -> Bool {
  @rules == before.rules and every volunteer: Volunteer {
    (was, now) = (before.record_of(volunteer), @record_of(volunteer))
    identical(now, Record { ..was, rejections: now.rejections })
      and now.rejections == was.rejections + one_if(volunteer == mapper)
  }
}

// The mapper loses that credit, and it counts against its reviewer unless they're the challenger.
// If that demotes them, their record is cleared, and nobody keeps a credit that they gave.
pub spec fn Roster.follows_overturn(
  self,
  before: Roster,
  approval: Approval,
  challenger: Volunteer,
) -> Bool {
  is_demotion = before.would_demote(approval, challenger)
  @rules == before.rules and every volunteer: Volunteer {
    (was, now) = (before.record_of(volunteer), @record_of(volunteer))
    is_blamed = volunteer == approval.reviewer and volunteer != challenger
    if is_blamed and is_demotion {
      now == Record { demotions: now.demotions } and now.demotions == was.demotions + 1
    } else {
      identical(now, Record { ..was, credits: now.credits, overturned: now.overturned })
        and now.credits.approved_pieces() <= was.credits.approved_pieces()
        and every number: Int {
          is_lost = (volunteer == approval.mapper and number == approval.number)
            or (is_demotion and was.credit(number)?.reviewer == approval.reviewer)
          now.credit(number) == (if is_lost { none } else { was.credit(number) })
            and now.overturned.has(number)
              == (was.overturned.has(number) or (is_blamed and number == approval.number))
        }
    }
  }
}

spec fn is_without_credits_from(now: Record, was: Record, reviewer: Volunteer) -> Bool {
  identical(now, Record { ..was, credits: now.credits })
    and now.credits.approved_pieces() <= was.credits.approved_pieces()
    and every number: Int {
      now.credit(number)
        == if was.credit(number)?.reviewer == reviewer { none } else { was.credit(number) }
    }
}
