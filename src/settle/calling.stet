// The rule for a call that fails as a whole, which is the same for lookups and posts.
part of settle

// After this many lookups or posts have failed in a row, each with its own retries, the server is
// taken to be down. Otherwise a large run would take days to fail.
const max_failed_calls = 3

// After this many members in a row have each been refused alone, the server is taken to refuse
// everyone. Finding each costs about two quick calls, so there's room for far more than a few.
const max_refused_members = 500

// What has gone wrong since the last call that worked. Nothing else clears a count, since even a
// 413 can come from a proxy in front of a server that's down.
data Streak { failed_calls: Size = 0, refused_members: Size = 0 }

fn Streak.is_too_long(self) -> Bool {
  @failed_calls >= max_failed_calls or @refused_members >= max_refused_members
}

// Even after a refusal, an earlier post of the same entry may have been applied. So a post is only
// said not to have been confirmed.
table Call | payload: Str | trouble: Str {
  lookup   | "lookup"     | "the account couldn't be read"
  post     | "entry"      | "the post wasn't confirmed"
}

// What became of a call for a batch of members.
type Attempt<T> = answered(T) | try_halves | unanswered(Setback)

type Setback =
  | failed(why: Text)
  | abandoned  // the run has given up, and didn't make the call

// Makes the call for a batch of this many members, unless it's time to give up. A batch that the
// server turns down is to be halved, until the member at fault is alone.
fn Streak.attempt<T>(
  edit self,
  call: Call,
  member_count: Size,
  send: fn() -> T fails TurnedDown | error.Error,
) -> Attempt<T> {
  if @is_too_long() { return :unanswered(:abandoned) }

  answer = send() catch e {
    why = match e {
      TurnedDown(_) if member_count > 1 => return :try_halves
      TurnedDown.too_large => "the server answered 413, as their {call.payload} is too large"
      TurnedDown.refused(status) => {
        @refused_members += 1
        "{call.trouble}: the server answered {status}"
      }
      error.Error(failure) => {
        @failed_calls += 1
        "{call.trouble}: {failure.operator_message()}"
      }
    }

    return :unanswered(:failed(why))
  }

  self = Streak {}
  :answered(answer)
}

// `positions` are in the run's `members`.
fn Run.leave_unsettled(edit self, positions: [Size], setback: Setback) {
  claim adds_members(old @report, @report, positions, @members)
  claim @report.settled_ids == (old @report).settled_ids

  for at in positions {
    match setback {
      :failed(why) => @report.add_unsettled(@members[at].id, why)
      :abandoned => @report.add_abandoned(@members[at].id)
    }
  }
}
