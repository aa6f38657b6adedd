// Tells the rewards team what happened. Adjustments go to standard output, and the rest to
// standard error.
import system
import ./late { LateRow }
import ./loyalty { Entry }
import ./plan { Adjustment }
import ./units { Name }

pub type Report {
  is_dry_run: Bool,
  is_credits_only: Bool,
  adjusted: Size = 0,
  unchanged: Size = 0,
  waiting: Size = 0,
  pub readonly unsettled: Size = 0,
  adjustments: Size = 0,
  points: i128 = 0,
  has_given_up: Bool = false,
  late_rows: Map<Name, List<LateRow>> = Map(),  // by member
  // The members that the counts stand for.
  pub readonly settled_ids: ProofOnly<List<Name>> = proof_only([]),
  pub readonly unsettled_ids: ProofOnly<List<Name>> = proof_only([]),
}
  claim @adjusted + @unchanged + @waiting == @settled_ids.size and @unsettled == @unsettled_ids.size

pub spec fn Report.times_counted(self, member: Name) -> Int {
  @settled_ids.count_of(member) + @unsettled_ids.count_of(member)
}

pub fn Report.new(is_dry_run: Bool, is_credits_only: Bool) -> Report {
  claim result.settled_ids.is_empty() and result.unsettled_ids.is_empty()

  Report { is_dry_run, is_credits_only }
}

pub fn Report.add_adjusted(edit self, entry: Entry, waiting: [Adjustment]) {
  claim @settled_ids == old @settled_ids + [entry.member] and @unsettled_ids == old @unsettled_ids

  if waiting.is_empty() { @adjusted += 1 } else { @waiting += 1 }
  @settled_ids = proof_only(@settled_ids + [entry.member])
  for adjustment in entry.adjustments {
    @adjustments += 1
    @points += adjustment.points
    Console.print(
      "{entry.member} {adjustment.purchase} {signed(adjustment.points)}: {adjustment.reason}"
    )
  }

  note_waiting(entry.member, waiting)
}

pub fn Report.add_unchanged(edit self, member: Name, waiting: [Adjustment]) {
  claim @settled_ids == old @settled_ids + [member] and @unsettled_ids == old @unsettled_ids

  if waiting.is_empty() { @unchanged += 1 } else { @waiting += 1 }
  @settled_ids = proof_only(@settled_ids + [member])
  note_waiting(member, waiting)
}

fn note_waiting(member: Name, waiting: [Adjustment]) {
  for adjustment in waiting {
    note("{member}: {signed(adjustment.points)} for {adjustment.purchase} is waiting")
  }
}

pub fn Report.add_unsettled(edit self, member: Name, why: Str) {
  claim @unsettled_ids == old @unsettled_ids + [member] and @settled_ids == old @settled_ids

  @unsettled += 1
  @unsettled_ids = proof_only(@unsettled_ids + [member])
  note("{member} isn't settled: {why}")
}

// Counts a member that the run gave up on. There may be millions, so they aren't listed.
pub fn Report.add_abandoned(edit self, member: Name) {
  claim @unsettled_ids == old @unsettled_ids + [member] and @settled_ids == old @settled_ids

  if not @has_given_up {
    note("Giving up on the rest, since the server keeps failing.")
  }

  @has_given_up = true
  @unsettled += 1
  @unsettled_ids = proof_only(@unsettled_ids + [member])
}

// An account is read again after a conflict, so these are kept until the end, and the latest count.
pub fn Report.set_late_rows(edit self, member: Name, take rows: List<LateRow>) {
  claim @settled_ids == old @settled_ids and @unsettled_ids == old @unsettled_ids

  if rows.is_empty() { @late_rows.swap_remove(member) } else { @late_rows[member] = rows }
}

pub fn Report.note_late_rows(self) {
  if @late_rows.is_empty() { return }

  for member, rows in @late_rows {
    for row in rows { note("{member}: {row}") }
  }

  note(
    "Late rows were passed over for {@late_rows.size.with_noun("member", "members")}."
      + " To post them, bring back any archived files and run without --since."
  )
}

pub fn Report.summary(self) -> Text {
  (posted, adjusted) = if @is_dry_run {
    ("Would post", "to adjust")
  } else {
    ("Posted", "adjusted")
  }

  waiting = if @is_credits_only { " {@waiting} waiting," } else { "" }
  "{posted} {@adjustments.with_noun("adjustment", "adjustments")} of {signed(@points)} points in all."
    + " Members: {@adjusted} {adjusted}, {@unchanged} already right,{waiting} {@unsettled} not settled."
}

// The message may quote the server, so it's kept to one line with no control characters.
pub fn note(message: Str) { Log.line(system.unquoted_line(message)) }

fn signed(points: i128) -> Text {
  if points > 0 { "+{points}" } else { "{points}" }
}
