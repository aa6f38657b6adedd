// Tells the rewards team what happened. Adjustments go to standard output, and the rest to
// standard error.
import system
import ./loyalty { Entry }

pub type Report {
  is_dry_run: Bool,
  adjusted: Size = 0,
  unchanged: Size = 0,
  pub readonly unsettled: Size = 0,
  adjustments: Size = 0,
  points: i128 = 0,
  has_given_up: Bool = false,
}

pub fn Report.new(is_dry_run: Bool) -> Report { Report { is_dry_run } }

pub fn Report.add_adjusted(edit self, entry: Entry) {
  @adjusted += 1
  for adjustment in entry.adjustments {
    @adjustments += 1
    @points += adjustment.points
    Console.print(
      "{entry.member} {adjustment.purchase} {signed(adjustment.points)}: {adjustment.reason}"
    )
  }
}

pub fn Report.add_unchanged(edit self) { @unchanged += 1 }

pub fn Report.add_unsettled(edit self, member: Str, why: Str) {
  @unsettled += 1
  note("{member} isn't settled: {why}")
}

// Counts members that the run gave up on. There may be millions, so they aren't listed.
pub fn Report.add_abandoned(edit self, members: Size) {
  if not @has_given_up {
    note("Giving up on the rest, since the server keeps failing.")
  }

  @has_given_up = true
  @unsettled += members
}

pub fn Report.summary(self) -> Text {
  (posted, adjusted) = if @is_dry_run {
    ("Would post", "to adjust")
  } else {
    ("Posted", "adjusted")
  }

  "{posted} {@adjustments.with_noun("adjustment", "adjustments")} of {signed(@points)} points in all."
    + " Members: {@adjusted} {adjusted}, {@unchanged} already right, {@unsettled} not settled."
}

// The message may quote the server, so it's kept to one line with no control characters.
pub fn note(message: Str) { Log.line(system.unquoted_line(message)) }

fn signed(points: i128) -> Text {
  if points > 0 { "+{points}" } else { "{points}" }
}
