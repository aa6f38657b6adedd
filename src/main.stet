// reward-points OFFERS DAILY_FOLDER
//
// Works out every member's points from all of the daily files, and posts what differs from the
// loyalty server's awards. LOYALTY_URL says where the server is, and LOYALTY_TOKEN is its token.
import cli
import io
import system
import ./activations { are_earliest }
import ./inputs
import ./loyalty
import ./offers { unknown_promotions }
import ./report
import ./settle { Count, Settings }
import ./units { Name, Quarter }

// Brings the points on the loyalty server at LOYALTY_URL into line with the daily files.
data Options {
  offers: cli.File,         // the offers, as JSON
  daily: cli.File,          // the folder that has every daily CSV file so far
  activations: cli.File?,   // every activation of a promotion so far, as CSV
  dry_run: Bool,            // print the adjustments, and post nothing
  credits_only: Bool,       // let adjustments that take points back wait for a run without this
  since: Quarter?,          // leave earlier quarters alone, so that their files can be archived
  force: List<Name>,        // follow the files for this member, even if the server knows of more
  batch_size: Count = 500,  // members in each lookup, and adjustments in each post
  attempts: Count = 5,      // how many times to try an entry that fails
}

Options is cli.Cli {
  offers as "OFFERS",
  daily as "DAILY_FOLDER",
  activations as "--activations FILE",
  since as "--since QUARTER",
  force as "--force MEMBER"
}

const some_unsettled: u8 = 1
const could_not_start: u8 = 2

fn refuse(input: inputs.BadInput) -> u8 {
  io.report(could_not_start, "reward-points: {system.unquoted_line(input.message)}")
}

fn main() -> u8 {
  // **Exit 0 means that every member is settled.**
  claim if result == 0 {
    cli.report called or any settle.settle(_, _, _, _) returned outcome { outcome.unsettled == 0 }
  }

  claim if result == could_not_start { settle.settle never called }

  // The server is only called once every file has been read, and for the members that they name.
  claim before settle.settle(_, members, offers, _) {
    any inputs.read_members(_, _, _) returned found { identical(found, members) }
      and any inputs.read_offers(_) returned found { identical(found, offers) }
  }

  // Each member has their own earliest activations, out of those that were read.
  claim before settle.settle(_, members, offers, _) {
    any inputs.read_activations(_, needing) returned rows {
      identical(needing, offers)
        and every member in members { are_earliest(member.activated, member.id, rows) }
    }
  }

  // The run is the one that the command line asked for.
  claim before settle.settle(_, members, _, settings) {
    any cli.read<Options>(_, _, _, _, _) returned options {
      settings.is_dry_run == options.dry_run
        and settings.is_credits_only == options.credits_only
        and settings.since == options.since
        and every id: Name { settings.forced.has(id) == options.force.has(id) }
        and every id in options.force { members.any(member => member.id == id) }
    }
  }

  claim never uses network except [settle.settle]

  options = cli.read<Options>("reward-points", reject_repeats: true) catch e {
    return cli.report(e)
  }

  server = loyalty.from_env() catch e { return io.report(could_not_start, "reward-points: {e}") }
  offers = inputs.read_offers(options.offers.path()) catch e { return refuse(e) }
  activations = inputs.read_activations(options.activations?.path(), offers) catch e {
    return refuse(e)
  }

  members = inputs.read_members(options.daily.path(), options.force, activations) catch e {
    return refuse(e)
  }

  for name in unknown_promotions(offers, activations) {
    report.note("no offer has the promotion {name}")
  }

  for member in members {
    for oddity in member.oddities { report.note("{member.id}: {oddity}") }
  }

  settings = Settings {
    batch_size: options.batch_size,
    attempts: options.attempts,
    is_dry_run: options.dry_run,
    is_credits_only: options.credits_only,
    forced: Set.of(options.force),
    since: options.since,
  }

  outcome = settle.settle(server, members, offers, settings)
  outcome.note_late_rows()
  report.note(outcome.summary())
  if outcome.unsettled > 0 { some_unsettled } else { 0 }
}
