import error
import ./corrections { Award }
import ./units { Quarter }

fn server() -> Server {
  Server { api: web.Client { site: web.site("https://loyalty.example") } }
}

const award = Award {
  quarter: Quarter { year: 2027, number: 1 },
  refunded: 30,
  base: 70,
  bonus: 280,
}

const award_json = `{"quarter":"2027-Q1","refunded":30.00,"base":70,"bonus":280}`

fn entry(id: Str) -> Entry {
  adjustment = Adjustment { purchase: "p1", points: -150, award, reason: "Why." }
  Entry { id, member: "ann", version: 4, adjustments: [adjustment] }
}

test "a lookup returns each account's version and awards" {
  reply = `{"accounts":{"ann":{"version":4,"awards":{"p1":` + award_json + `}}}}`
  with Http = web.FakeHttp { replies: [web.reply(200, reply)] } {
    expect server().look_up(Lookup { members: ["ann", "bo"] }) == Map.of_pairs([
      ("ann", Reading.account(Account { version: 4, awards: Map.of_pairs([("p1", award)]) })),
    ])
  }
}

test "a reply that doesn't make sense as a whole fails its call" {
  reply = each("<html>", `{}`, `{"accounts":[],"results":[]}`)
  with Http = web.FakeHttp { replies: [web.reply(200, reply), web.reply(200, reply)] } {
    expect server().look_up(Lookup { members: ["ann"] }) fails error.Error { .. }
    expect server().post([entry("e1")]) fails error.Error { .. }
  }
}

test "an account that doesn't make sense isn't taken for an empty one, and spoils no other" {
  account = each(
    `{"version":4}`,
    `{"version":4,"awards":{"p1":` + award_json.replace("70", "70.5") + `}}`,
    `{"version":4,"awards":{"p1":` + award_json + `,"p1":` + award_json + `}}`,
  )
  body = `{"accounts":{"ann":` + account + `,"bo":{"version":1,"awards":{}}}}`
  reply = each(web.reply(200, body), reply_with_no_length(body))
  with Http = web.FakeHttp { replies: [reply] } {
    readings = server().look_up(Lookup { members: ["ann", "bo"] })
    expect readings["ann"] is :malformed(_) and readings["bo"] is :account(_)
  }
}

test "a post that fails as a whole is sent again unchanged" {
  var http = web.FakeHttp {
    replies: [
      web.reply(each(429, 500, 503)),
      web.reply(200, `{"results":{"e1":{"status":"applied"}}}`),
    ],
  }

  with Http = edit http {
    expect server().post([entry("e1")]) == [Outcome { status: :applied }]
  }

  body = `{"entries":[{"id":"e1","member":"ann","version":4,"adjustments":[`
    + `{"purchase":"p1","points":-150,"award":`
    + award_json
    + `,"reason":"Why."}]}]}`
  expect http.sent.map(sent => sent.body.utf8_lossy()) == [body, body]
}

test "a post whose reply breaks off is sent again" {
  replies: List<web.SendResult> = [
    :truncated(200, :ended_early),
    web.reply(200, `{"results":{"e1":{"status":"applied"}}}`),
  ]

  with Http = web.FakeHttp { replies } {
    expect server().post([entry("e1")]) == [Outcome { status: :applied }]
  }
}

test "a lookup is tried again, however many of the run's earlier calls had to be" {
  with Http = web.FakeHttp { replies: [web.reply(503), web.reply(200, `{"accounts":{}}`)] } {
    expect server().look_up(Lookup { members: ["ann"] }).is_empty()

    // This asks the client's budget for retries, which a long run can use up.
    expect web.Http.count_try never called
  }
}

test "a busy server is given the minutes that it asks for" {
  busy = web.reply(each(429, 503), headers: [("retry-after", "300")])
  with Http = web.FakeHttp { replies: [busy, web.reply(200, `{"results":{}}`)] } {
    start = Clock.now()
    _ = server().post([entry("e1")])
    expect Clock.now() - start >= 5m
  }
}

test "a 413 is known by its status alone, even after a try that was lost" {
  lost: List<web.SendResult> = List.filled(each(0, 1), :lost(:no_response))
  var http = web.FakeHttp { replies: lost + [each(web.reply(413), :truncated(413, :ended_early))] }
  with Http = edit http {
    if each(true, false) {
      expect server().post([entry("e1")]) fails TurnedDown.too_large
    } else {
      expect server().look_up(Lookup { members: ["ann"] }) fails TurnedDown.too_large
    }
  }

  expect http.sent.size == lost.size + 1
}

test "a 400 or a 422 is known by its status alone, and isn't tried again" {
  status = u16(each(400, 422))
  lost: List<web.SendResult> = List.filled(each(0, 1), :lost(:no_response))
  var http = web.FakeHttp {
    replies: lost + [each(web.reply(status), :truncated(status, :ended_early))],
  }

  with Http = edit http {
    if each(true, false) {
      expect server().post([entry("e1")]) fails TurnedDown.refused(status)
    } else {
      expect server().look_up(Lookup { members: ["ann"] }) fails TurnedDown.refused(status)
    }
  }

  expect http.sent.size == lost.size + 1
}

test "results are matched by id, and an entry with none hasn't succeeded" {
  reply = `{"results":{"e3":{"status":"conflict"},"e1":{"status":"rejected","message":"closed"}}}`
  with Http = web.FakeHttp { replies: [web.reply(200, reply)] } {
    expect server().post([entry("e1"), entry("e2"), entry("e3")]).map(outcome => outcome.status)
      == [:rejected, :failed, :conflict]
  }
}

test "the program's own statuses aren't read from a server, or offered to one" {
  documented: [Str] = ["applied", "conflict", "failed", "rejected"]
  status = each(Status.all)
  read_back = outcome_of(RawJson.read_json("\{\"status\":\"{status.name}\"}"))
  expect (read_back.message is none) == documented.has(status.name)

  complaint = outcome_of(RawJson.read_json(`{"status":"queued"}`)).message else ""
  expect complaint.contains(status.name) == documented.has(status.name)
}

// Each of these may go better the next time.
type Mishap = unreachable | lost | timed_out | busy(Busy) | broke_off | cut_with_no_length(u8)

table Busy          | status: u16 {
  request_timeout   | 408
  too_many_requests | 429
  internal_error    | 500
  bad_gateway       | 502
  unavailable       | 503
  gateway_timeout   | 504
}

// Only the connection's closing marks the end of this body.
fn reply_with_no_length(body: Str) -> web.SendResult {
  :response(web.Response {
    status: 200,
    body: copy body.bytes,
    maybe_truncated: true,
    may_have_dropped: true,
  })
}

fn Mishap.reply(self, whole: Str) -> web.SendResult {
  match self {
    :unreachable => :not_sent(:timed_out)
    :lost => :lost(:no_response)
    :timed_out => :timed_out
    :busy(busy) => web.reply(busy.status)
    :broke_off => :truncated(200, :ended_early)
    :cut_with_no_length(at) => reply_with_no_length(whole.first_bytes(Int(at) % whole.size))
  }
}

type Mishaps = List<Mishap> where it.size <= 6
type Ending = answered | answered_with_no_length | refused | nonsense

test "whatever goes wrong, a call is sent unchanged until it's answered, up to five times" (
  is_post: Bool,
  mishaps: Mishaps,
  ending: Ending,
) {
  whole = `{"accounts":{},"results":{"e1":{"status":"applied"}}}`
  last = match ending {
    :answered => web.reply(200, whole)
    :answered_with_no_length => reply_with_no_length(whole)
    :refused => web.reply(403)
    :nonsense => web.reply(200, "<html>")
  }

  var http = web.FakeHttp { replies: mishaps.map(mishap => mishap.reply(whole)) + [last] }
  was_answered = with Http = edit http {
    (if is_post {
      server().post([entry("e1")]) == [Outcome { status: :applied }]
    } else {
      server().look_up(Lookup { members: ["ann"] }).is_empty()
    }) catch _ {
      false
    }
  }

  expect was_answered == (mishaps.size < 5 and ending is :answered | :answered_with_no_length)
  expect http.sent.size == min(mishaps.size + 1, 5)
  expect http.sent.all(sent => sent.body == http.sent[0].body)
  expect web.Http.count_try never called
}
