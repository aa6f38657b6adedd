// A loyalty server that keeps the promises in README.md, and checks the rules at every entry.
import json { Json, RawJson }
import server/scenarios { FakeResponse, PeerRequest, Peers }
import ./corrections { Awards }
import ./loyalty { Account, Entry, Lookup, Status }
import ./units { Name }

// It knows every member but "stranger".
pub shared type FakeLoyalty {
  pub accounts: Map<Name, Account> = Map(),
  pub balances: Map<Name, Int> = Map(),
  pub applied: Set<Text> = Set(),
  // The members in each post.
  pub posts: List<Text> = [],
  // How to answer a member's next entries, without applying them.
  next_answers: Map<Name, List<Status>> = Map(),
  // The most bonus that a member may have in a quarter. In most tests only groceries earn any, and
  // this is their highest cap.
  max_bonus: Int = 500,
  ignores_since: Bool = false,
  // Says whether to answer each of the next calls with a 403, whoever it names.
  forbidden_calls: List<Bool> = [],
  // The JSON to send in place of a member's account, or of their entry's result.
  garbled_accounts: Map<Name, RawJson> = Map(),
  garbled_results: Map<Name, RawJson> = Map(),
  // The text to send in place of the whole reply to a lookup.
  garbled_lookups: Text? = none,
  // A call gets a 413 if it has more adjustments, or more members, than these.
  max_adjustments: Int = Int.max_value(),
  max_members: Int = Int.max_value(),
  // So does a lookup for the whole of one of these accounts.
  large_accounts: Set<Name> = Set(),
  // The status for any lookup, or any post, that names one of these members.
  refused_lookups: Map<Name, u16> = Map(),
  refused_posts: Map<Name, u16> = Map(),
}

pub fn FakeLoyalty.new() -> FakeLoyalty { FakeLoyalty {} }

data Bulk is Json { entries: List<Entry> }
data Answer is Json { status: Text, message: Text? }

fn raw(text: Str) -> RawJson { RawJson.read_json(text) else panic("that's JSON") }

fn too_large() -> FakeResponse { FakeResponse { status: 413 } }

fn refusal(refused: Map<Name, u16>, members: [Name]) -> FakeResponse? {
  FakeResponse { status: try members.filter_map(member => refused.get(member)).first() }
}

pub FakeLoyalty is Peers {
  fn respond(edit self, request: PeerRequest) -> FakeResponse {
    if request.header("authorization") != "Bearer placeholder-token" {
      return FakeResponse { status: 401 }
    }

    if not @forbidden_calls.is_empty() and @forbidden_calls.remove(0) {
      return FakeResponse { status: 403 }
    }

    match request.route {
      ["POST", "accounts", "lookup"] => {
        lookup = json.try_decode<Lookup>(request.body) else panic("the lookup is malformed")
        if @is_too_large(lookup) { return too_large() }
        if refusal(@refused_lookups, lookup.members) is some(response) { return response }
        if @garbled_lookups is some(body) { return FakeResponse { body } }

        FakeResponse { body: json.object().put("accounts", @look_up(lookup)).finish() }
      }
      ["POST", "adjustments", "bulk"] => {
        bulk = json.try_decode<Bulk>(request.body) else panic("the post is malformed")
        if bulk.entries.sum(entry => entry.adjustments.size) > @max_adjustments {
          return too_large()
        }

        members = bulk.entries.map(entry => copy entry.member)
        if refusal(@refused_posts, members) is some(response) { return response }

        @posts.push(members.join(" "))
        var results = Map<Text, RawJson>()
        for entry in bulk.entries {
          status = @apply(entry)
          message: Text? = if status == :rejected { "it's\nclosed" } else { none }
          results[entry.id] = @garbled_results.get(entry.member)
            else raw(json.encode(Answer { status: status.name, message }))
        }

        FakeResponse { body: json.object().put("results", results).finish() }
      }
      else => FakeResponse { status: 404 }
    }
  }
}

pub fn FakeLoyalty.answer_next_entries(edit self, member: Name, statuses: [Status]) {
  @next_answers[member] = copy statuses
}

pub fn FakeLoyalty.forbid_next_calls(edit self, calls: [Bool]) { @forbidden_calls = copy calls }

pub fn FakeLoyalty.garble_account(edit self, member: Name, sent: Str) {
  @garbled_accounts[member] = raw(sent)
}

pub fn FakeLoyalty.garble_lookups(edit self, sent: Str) { @garbled_lookups = Text(sent) }

// The member's entries are still applied.
pub fn FakeLoyalty.garble_result(edit self, member: Name, sent: Str) {
  @garbled_results[member] = raw(sent)
}

pub fn FakeLoyalty.limit_posts(edit self, adjustments: Int) { @max_adjustments = adjustments }

pub fn FakeLoyalty.limit_lookups(edit self, members: Int) { @max_members = members }

pub fn FakeLoyalty.enlarge_account(edit self, member: Name) { @large_accounts.add(member) }

pub fn FakeLoyalty.refuse_lookups_naming(edit self, member: Name, status: u16) {
  @refused_lookups[member] = status
}

pub fn FakeLoyalty.refuse_posts_naming(edit self, member: Name, status: u16) {
  @refused_posts[member] = status
}

pub fn FakeLoyalty.allow_bonus(edit self, points: Int) { @max_bonus = points }

pub fn FakeLoyalty.ignore_since(edit self, is_ignored: Bool) { @ignores_since = is_ignored }

pub fn FakeLoyalty.awards_of(self, member: Name) -> Awards {
  if @accounts.get(member) is some(account) { account.awards } else { Awards() }
}

fn FakeLoyalty.is_too_large(self, lookup: Lookup) -> Bool {
  lookup.members.size > @max_members
    or (lookup.since is none and lookup.members.any(member => @large_accounts.has(member)))
}

fn FakeLoyalty.look_up(self, lookup: Lookup) -> Map<Name, RawJson> {
  var accounts = Map<Name, RawJson>()
  for member in lookup.members {
    if member == "stranger" { continue }
    var account = @accounts.get(member) else Account { version: 0, awards: Map() }
    if lookup.since is some(first) and not @ignores_since {
      account.awards.retain((_, award) => award.quarter >= first)
    }

    accounts[member] = @garbled_accounts.get(member) else raw(json.encode(account))
  }

  accounts
}

fn FakeLoyalty.apply(edit self, entry: Entry) -> Status {
  if @applied.has(entry.id) { return :applied }
  if edit @next_answers.get(entry.member) is some(statuses) and not statuses.is_empty() {
    return statuses.remove(0)
  }

  edit account = @accounts.get_or_insert(entry.member, Account { version: 0, awards: Map() })
  if entry.version != account.version { return :conflict }

  @applied.add(entry.id)
  account.version += 1
  expect not entry.adjustments.is_empty()
  for adjustment in entry.adjustments {
    expect not adjustment.reason.is_empty()
    expect account.awards.get(adjustment.purchase) != adjustment.award
    @balances.get_or_insert(entry.member, 0) += adjustment.points
    if adjustment.award is some(award) {
      account.awards[adjustment.purchase] = award
    } else {
      _ = account.awards.swap_remove(adjustment.purchase)
    }
  }

  // No points are paid or taken back twice.
  awards = account.awards.values()
  expect @balances[entry.member] == awards.sum(award => award.base + award.bonus)

  for award in awards {
    expect awards.sum(other => if other.quarter == award.quarter { other.bonus } else { 0 })
      <= @max_bonus
  }

  :applied
}
