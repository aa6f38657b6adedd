// The loyalty server's API. README.md has what the server has to promise.
import json { Json, RawJson }
import uuid
import web
import ./corrections { Awards }
import ./plan { Adjustment }
import ./units { Name, Quarter }

pub type Server { api: web.Client }

pub fn from_env() -> Server {
  Server { api: web.from_env(url: "LOYALTY_URL", bearer: "LOYALTY_TOKEN") }
}

// The client's usual 16 MB would be too little for a batch of busy accounts.
const max_reply_bytes = 1 << 30

// The server would give the same answer again. But it may take the call in smaller parts, or
// without the member whom it refuses.
pub type TurnedDown = too_large | refused(status: u16)

fn turned_down(status: u16) -> TurnedDown? {
  match status {
    413 => :too_large
    400 | 422 => :refused(status)
    else => none
  }
}

// A call is tried again as it is if any of its reply is lost, or if the whole server fails or is
// busy. The client's own `retry` won't do: it stops at a write's 200, whether or not the results
// follow, and it rations a long run's retries.
fn Server.call(self, path: Url, body: Str, effect: web.Effect) -> web.Response {
  request = web.Request {
    method: "POST",
    body: :json(body),
    effect,
    timeout: 60s,
    max_body: max_reply_bytes,
  }

  retry = web.Retry {
    max_attempts: 5,
    statuses: [408, 429, 500, 502, 503, 504],
    first_delay: 1s,
    max_delay: 10s,
    keep_last_response: true,
  }

  last = web.with_retries(request, retry, () => {
    sent = @api.send(path, request)

    // A server often hangs up on a request that it won't take, so the status has to be enough.
    if sent.status() is some(status) and turned_down(status) is not none {
      return :response(web.Response { status })
    }

    if is_cut_off(sent) { :lost(:unusable_body) } else { sent }
  })

  if last.status() is some(status) and turned_down(status) is some(answer) { fail answer }
  last.require_success(request)
}

// If a reply has no length, only its JSON's syntax shows whether all of it arrived.
fn is_cut_off(sent: web.SendResult) -> Bool {
  :response(response) = sent else return sent is :truncated(..)
  if not response.ok() or not response.maybe_truncated { return false }

  _ = response.parse_json<RawJson>() catch _ { return true }
  false
}

// `version` changes each time that an entry is applied to the account.
pub data Account is Json { version: Int, awards: Awards }

// With `since`, the server may leave out the awards of earlier quarters.
pub data Lookup is Json { members: List<Name>, since: Quarter? = none }

// Each account and each result is decoded by itself, so that a malformed one spoils no others.
data LookupReply is Json { accounts: Map<Text, RawJson> }
data BulkReply is Json { results: Map<Text, RawJson> }

pub type Reading = account(Account) | malformed(why: Text)

// Returns the members' accounts. A member that the server doesn't know is left out.
pub fn Server.look_up(self, lookup: Lookup) -> Map<Text, Reading> {
  body = json.encode(lookup)
  accounts = @call("/accounts/lookup", body, :reads).parse_json<LookupReply>().accounts
  var readings = Map<Text, Reading>()
  for member, sent in accounts {
    readings[member] = Reading.account(sent.decode<Account>()) catch e { :malformed("{e}") }
  }

  readings
}

// All of one member's adjustments. They go together so that the server can't hand out room under a
// cap without also taking back the points that freed it. `version` is that of the account that
// they were worked out from, and `id` lets the server recognize a repeat.
pub data Entry is Json { id: Text, member: Name, version: Int, adjustments: List<Adjustment> }

pub fn Entry.new(member: Name, version: Int, take adjustments: List<Adjustment>) -> Entry {
  Entry { id: "{uuid.v4(Random.bytes(16))}", member, version, adjustments }
}

pub type Status =
  | applied    // by this call or an earlier one
  | conflict   // the account has changed since it was read
  | failed     // it may work if it's sent again
  | rejected   // it will never work
  | malformed  // the result couldn't be read, so it may have been applied

pub data Outcome { status: Status, message: Text? = none }

// A result as the server sends it.
data SentResult is Json { status: SentStatus, message: Text? = none }

table SentStatus | meaning: Status {
  applied        | :applied
  conflict       | :conflict
  failed         | :failed
  rejected       | :rejected
}

// Returns each entry's outcome, in order. If this fails, any of them may have been applied.
pub fn Server.post(self, entries: [Entry]) -> List<Outcome> {
  claim if succeeds { result.size == entries.size }

  body = json.object().put("entries", entries).finish()
  results = @call("/adjustments/bulk", body, :repeatable).parse_json<BulkReply>().results
  entries.map(entry => outcome_of(results.get(entry.id)))
}

fn outcome_of(answer: read RawJson?) -> Outcome {
  sent = answer else return Outcome { status: :failed, message: "the reply had no result for it" }
  SentResult { status, message } = sent.decode<SentResult>() catch e {
    return Outcome { status: :malformed, message: "{e}" }
  }

  Outcome { status: status.meaning, message }
}
