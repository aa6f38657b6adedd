// Reads the offers and the daily files. Any file that can't be read stops the run, since there's
// no telling whose purchases or refunds were in it.
import io
import ./daily
import ./history { History, Member }
import ./offers { Offer }
import ./units { Name }

pub data BadInput { message: Text }

pub fn read_offers(file: Path) -> List<Offer> {
  source = io.read(file) catch e { fail BadInput { message: e.unquoted() } }
  offers.parse(source) catch e { fail BadInput { message: "the offers: {e}" } }
}

// The members in `also` are returned even if no file names them.
pub fn read_members(folder: Path, also: [Name]) -> List<Member> {
  var gathered = History.new()
  names = io.list_names(folder) catch e { fail BadInput { message: e.unquoted() } }
  for name in names {
    // A file that's still being delivered is often hidden, or has another extension.
    if name.starts_with(".") or not name.lower_ascii().ends_with(".csv") {
      Log.line("skipped {name}, which isn't a daily file")
      continue
    }

    text = io.read_text("{folder}/{name}") catch e { fail BadInput { message: e.unquoted() } }
    rows = daily.parse(text) catch e { fail BadInput { message: "{name}: {e}" } }
    gathered.add_file(name, rows)
  }

  gathered.members(also)
}
