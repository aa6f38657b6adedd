// The second half of a round: posting the entries in batches, and sorting out the answers.
part of settle

// True unless the posting should be tried again after this answer, and won't be.
spec fn Pending.retries(self, posting: Posting, status: Status, may_retry: Bool) -> Bool {
  match status {
    :failed => not may_retry or @unsent.has(posting)
    :conflict => not may_retry or @unread.has(posting.member)
    :applied | :rejected | :malformed => true
  }
}

spec fn was_handled(posting: Posting, may_retry: Bool, pending: Pending) -> Bool {
  was_refused_alone(posting.entry) or any status: Status {
    was_answered(posting.entry, status) and pending.retries(posting, status, may_retry)
  }
}

fn Run.post(edit self, take postings: List<Posting>, may_retry: Bool) -> Pending {
  proved require are_filed(postings, @members)

  claim before Server.post(_, entries) {
    every entry in entries {
      any posting in old postings { posting.entry == entry }
    }
  }

  // Each entry is sent, and is kept for the next round if it's worth trying again.
  claim may_have_given_up()
    or every posting in old postings { was_handled(posting, may_retry, result) }

  claim are_filed(result.unsent, @members)
  claim every posting in result.unsent { (old postings).has(posting) }
  claim settles_only_the_applied(old @report, @report, old postings)
  claim every id: Name {
    @report.times_counted(id) + result.times_pending(@members, id)
      == (old @report).times_counted(id) + times_posted(old postings, id)
  }

  var pending = Pending {}, streak = Streak {}
  batches = in_batches(postings, @settings.batch_size)
  spec all = batches
  prove every batch in all { are_filed(batch, @members) }
  prove every batch in all {
    every posting in batch { (old postings).has(posting) }
  }

  for done, batch in take batches {
    invariant Server.post failed error.Error(_)
      or (streak.failed_calls == 0
        and (streak.is_too_long()
          or every posting in joined(all[..done]) { was_handled(posting, may_retry, pending) }))
    invariant counts_refusals(Streak {}, streak)
    invariant every posting in pending.unsent { (old postings).has(posting) }
    invariant settles_only_the_applied(old @report, @report, old postings)
    invariant are_filed(pending.unsent, @members)
    invariant every id: Name {
      @report.times_counted(id) + pending.times_pending(@members, id)
        == (old @report).times_counted(id) + times_posted(joined(all[..done]), id)
    }

    @post_in_parts(batch, may_retry, edit pending, edit streak)
  }

  pending
}

// Posts one batch, halving it for as long as the server turns it down. The entries keep their ids,
// in case an earlier try whose reply was lost has applied them.
fn Run.post_in_parts(
  edit self,
  take batch: List<Posting>,
  may_retry: Bool,
  edit pending: Pending,
  edit streak: Streak,
) {
  proved require are_filed(batch, @members), are_filed(pending.unsent, @members)

  claim before Server.post(_, entries) {
    every entry in entries {
      any posting in old batch { posting.entry == entry }
    }
  }

  claim Server.post failed error.Error(_)
    or (old streak).failed_calls != 0
    or (streak.failed_calls == 0
      and (streak.is_too_long()
        or every posting in old batch { was_handled(posting, may_retry, pending) }))
  claim if (old streak).is_too_long() { streak == old streak }
  claim counts_refusals(old streak, streak)

  claim (old pending).unread.is_prefix_of(pending.unread)
    and (old pending).unsent.is_prefix_of(pending.unsent)
  claim are_filed(pending.unsent, @members)
  claim every posting in pending.unsent {
    (old pending).unsent.has(posting) or (old batch).has(posting)
  }

  claim settles_only_the_applied(old @report, @report, old batch)
  claim every id: Name {
    @report.times_counted(id) + pending.times_pending(@members, id)
      == (old @report).times_counted(id)
        + (old pending).times_pending(@members, id)
        + times_posted(old batch, id)
  }

  attempt =
    streak.attempt(:post, batch.size, () => @server.post(batch.map(posting => copy posting.entry)))
  match attempt {
    :answered(outcomes) => @sort_out(batch, outcomes, may_retry, edit pending)
    :try_halves => {
      rest = batch.split_off(batch.size / 2)
      @post_in_parts(batch, may_retry, edit pending, edit streak)
      @post_in_parts(rest, may_retry, edit pending, edit streak)
    }
    :unanswered(setback) => @leave_unsettled(members_of(batch), setback)
  }
}

// Reports each posting whose outcome is final, and leaves the others for the next round.
fn Run.sort_out(
  edit self,
  take batch: List<Posting>,
  outcomes: [Outcome],
  may_retry: Bool,
  edit pending: Pending,
) {
  proved require are_filed(batch, @members), are_filed(pending.unsent, @members)

  claim every at, posting in old batch {
    outcomes.get(at) is some(outcome) and pending.retries(posting, outcome.status, may_retry)
  }

  claim (old pending).unread.is_prefix_of(pending.unread)
    and (old pending).unsent.is_prefix_of(pending.unsent)
  claim are_filed(pending.unsent, @members)
  claim every posting in pending.unsent {
    (old pending).unsent.has(posting) or (old batch).has(posting)
  }

  claim every id in @report.settled_ids {
    (old @report).settled_ids.has(id) or any place, posting in old batch {
      posting.entry.member == id and outcomes.get(place)?.status == :applied
    }
  }

  claim every id: Name {
    @report.times_counted(id) + pending.times_pending(@members, id)
      == (old @report).times_counted(id)
        + (old pending).times_pending(@members, id)
        + times_posted(old batch, id)
  }

  for at, posting in take batch {
    invariant every id: Name {
      @report.times_counted(id) + pending.times_pending(@members, id)
        == (old @report).times_counted(id)
          + (old pending).times_pending(@members, id)
          + times_posted((old batch)[..at], id)
    }

    match outcomes[at].status {
      :applied => @report.add_adjusted(posting.entry, posting.waiting)
      :conflict if may_retry => pending.unread.push(posting.member)
      :failed if may_retry => pending.unsent.push(posting)
      :conflict | :failed | :rejected | :malformed =>
        @report.add_unsettled(posting.entry.member, describe(outcomes[at]))
    }
  }
}

fn Run.pretend_to_post(edit self, postings: [Posting]) {
  claim adds_postings(old @report, @report, postings)

  for posting in postings { @report.add_adjusted(posting.entry, posting.waiting) }
}

fn describe(outcome: Outcome) -> Text {
  answer = match outcome.status {
    :malformed => "the server's result is malformed, so the entry may have been applied"
    else => "the server answered {outcome.status.name}"
  }

  if outcome.message is some(message) { "{answer} ({message})" } else { answer }
}

// Fills each batch with up to `size` adjustments. An entry is never split, so one that's larger
// has a batch to itself.
fn in_batches(take postings: List<Posting>, size: Count) -> List<List<Posting>> {
  claim identical(joined(result), old postings)

  var batches = List<List<Posting>>(), room = 0
  for at, posting in take postings {
    invariant identical(joined(batches), (old postings)[..at])

    if batches.is_empty() or posting.entry.adjustments.size > room {
      batches.push([])
      room = size
    }

    room -= posting.entry.adjustments.size
    batches[batches.size - 1].push(posting)
  }

  batches
}
