// Reads the offers, the activations and the daily files. Any file that can't be read stops the run,
// since there's no telling whose rows were in it.
import io
import ./activations { Activation }
import ./daily { Transaction }
import ./history { History, Member }
import ./offers { Offer }
import ./units { Name }

pub data BadInput { message: Text }

pub fn read_offers(file: Path) -> List<Offer> {
  claim if succeeds {
    io.read never failed and any offers.parse(_) returned parsed { identical(parsed, result) }
  }

  source = io.read(file) catch e { fail BadInput { message: e.unquoted() } }
  offers.parse(source) catch e { fail BadInput { message: "the offers: {e}" } }
}

// `file` is none if the command line names none.
pub fn read_activations(file: Path?, all_offers: [Offer]) -> List<Activation> {
  claim if file is none {
    fails == any offer in all_offers {
      any _, promotion in offer.promotions { promotion.activate_by is not none }
    } and (fails or result.is_empty())
  }

  claim if succeeds and file is not none {
    io.read never failed
      and every io.read(_, _) returned bytes { bytes.last() == '\n' }
      and any activations.parse(_) returned parsed { identical(parsed, result) }
  }

  path = file else {
    for offer in all_offers {
      for name, promotion in offer.promotions {
        if promotion.activate_by is none { continue }
        fail BadInput {
          message: "the promotion {name} has an activate_by, so --activations is required",
        }
      }
    }

    return []
  }

  text = read_whole_lines(path, "{path}")
  activations.parse(text) catch e { fail BadInput { message: "{path}: {e}" } }
}

spec fn was_parsed(transaction: Transaction) -> Bool {
  any daily.parse(_) returned rows { rows.any(row => row.transaction == transaction) }
}

// The members in `also` are returned even if no file names them.
pub fn read_members(folder: Path, also: [Name], activation_rows: [Activation]) -> List<Member> {
  claim if succeeds { history.are_distinct(result) }

  // A file that couldn't be read or parsed is never passed over.
  claim if succeeds {
    io.list_names never failed and io.read never failed and daily.parse never failed
  }

  // **A file that may be cut off is never believed.**
  claim if succeeds {
    every io.read(_, _) returned bytes { bytes.last() == '\n' }
  }

  // The members are gathered from every row that was parsed, and from no others.
  claim if succeeds {
    any History.members(gathered, _, _) returned members {
      identical(members, result)
        and every row: Transaction { gathered.rows.has(row) == was_parsed(row) }
    }
  }

  claim if succeeds {
    every id in also { result.any(member => member.id == id) }
  }

  claim if succeeds {
    every member in result {
      activations.are_earliest(member.activated, member.id, activation_rows)
    }
  }

  var gathered = History.new()
  names = io.list_names(folder) catch e { fail BadInput { message: e.unquoted() } }
  for name in names {
    invariant every row: Transaction { gathered.rows.has(row) == was_parsed(row) }

    // A file that's still being delivered is often hidden, or has another extension.
    if name.starts_with(".") or not name.lower_ascii().ends_with(".csv") {
      Log.line("skipped {name}, which isn't a daily file")
      continue
    }

    text = read_whole_lines("{folder}/{name}", name)
    rows = daily.parse(text) catch e { fail BadInput { message: "{name}: {e}" } }
    gathered.add_file(name, rows)
  }

  gathered.members(also, activations.earliest(activation_rows))
}

// The end is looked at before anything else, since a cut can also spoil a row or a character.
fn read_whole_lines(file: Path, name: Str) -> Text {
  bytes = io.read(file) catch e { fail BadInput { message: e.unquoted() } }
  if bytes.last() != '\n' {
    fail BadInput { message: "{name} doesn't end with a line break, so it may be cut off" }
  }

  bytes.into_text() else fail BadInput { message: io.error(file, :not_utf8).unquoted() }
}
