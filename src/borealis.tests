import ./samples { borealis_snapshot, borealis_rate, stay_with }

fn snapshot(revision: Int, status: Str, ids: [Text]) -> web.SendResult {
  rates = ids.map(id => borealis_rate.replace("b1", id))
  web.reply(200, borealis_snapshot(revision, status, rates))
}

fn run(edit http: web.FakeHttp, deadline: Duration = 30s) -> Findings {
  api = web.Client { site: web.site("https://borealis.example") }
  with Http = edit http {
    search(api, Stay { ..stay_with([4, 8]), city: "São Paulo & co" }, deadline)
  }
}

fn Findings.ids(self) -> List<Text> { @book.offers().map(offer => offer.id) }

test "it asks about the stay until the search is complete, and keeps only the last list" {
  var http = web.FakeHttp {
    replies: [snapshot(1, "searching", ["a", "b"]), snapshot(2, "complete", ["b", "c"])],
  }

  findings = run(edit http)
  expect findings.outcome == :finished and findings.ids() == ["b", "c"]
  expect http.sent[1].url
    == "https://borealis.example/availability?city=S%C3%A3o%20Paulo%20%26%20co"
      + "&arrive=2027-03-29&nights=3&adults=2&children=4%2C8&currency=EUR"
}

test "a stale list neither brings an offer back nor ends the search" {
  var http = web.FakeHttp {
    replies: [
      snapshot(5, "searching", ["b"]),
      snapshot(4, "complete", ["a"]),
      snapshot(5, "complete", ["b"]),
    ],
  }

  expect run(edit http).ids() == ["b"] and http.sent.size == 3
}

test "an id that's listed twice is reported, and neither version is trusted" {
  var http = web.FakeHttp { replies: [snapshot(1, "complete", ["a", "b", "a"])] }
  findings = run(edit http)
  expect findings.ids() == ["b"]
  expect findings.book.unusable() == [("a", "its id is listed more than once")]
}

test "a reply over 64 MiB ends the polling, and what came before is kept" {
  huge = web.reply(200, " ".repeat((64 << 20) + 1))
  var http = web.FakeHttp { replies: [snapshot(1, "searching", ["a"]), huge] }
  findings = run(edit http)
  expect findings.outcome is :refused(_) and findings.ids() == ["a"] and http.sent.size == 2
}

test "a list withdraws what it leaves out, even if part of it can't be read" {
  whole = borealis_snapshot(2, "complete", [borealis_rate.replace("b1", "b")])
  damaged = each(
    whole.replace(`"rates":[`, `"rates":[{"rateId": 7}, `),
    whole.replace(`"rates":[`, `"rates":[null, `),
    whole.replace(`"properties": [`, `"properties": [{"code": "", "name": "Inn", "rates": []}, `),
    whole.replace(`"properties": [`, `"properties": [null, `),
  )
  var http = web.FakeHttp {
    replies: [snapshot(1, "searching", ["a", "b"]), web.reply(200, damaged)],
  }

  findings = run(edit http, 700ms)
  expect findings.ids() == ["b"]
  expect findings.outcome is :out_of_time(some(reason)) and reason.starts_with("its reply can't")
}

// ## Drawn lists, some of them stale or partly unreadable

// `has_rate` says which of the rates a, b and c it lists.
data Delivery { revision: Revision, is_complete: Bool, has_rate: [Bool; 3], has_bad_rate: Bool }
type Revision = Int where 0 <= it <= 3
type Deliveries = List<Delivery> where it.size <= 5

fn Delivery.ids(self) -> List<Text> {
  [0, 1, 2].filter(at => @has_rate[at]).map(at => Text(["a", "b", "c"][at]))
}

// The rooms' name shows which delivery an offer came in.
fn Delivery.reply(self, name: Str) -> web.SendResult {
  var rates = @ids().map(id => borealis_rate.replace("b1", id).replace("Deluxe Room", name))
  if @has_bad_rate { rates.insert(rates.size / 2, `{}`) }
  web.reply(
    200,
    borealis_snapshot(@revision, if @is_complete { "complete" } else { "searching" }, rates),
  )
}

test "the offers are those of the newest list" (deliveries: Deliveries) {
  var replies = List<web.SendResult>()
  for at, delivery in deliveries { replies.push(delivery.reply("{at}")) }
  var http = web.FakeHttp { replies }
  findings = run(edit http)

  var offered = List<Text>(), is_finished = false
  for at, delivery in deliveries {
    if deliveries[..at].any(earlier => earlier.revision > delivery.revision) { continue }
    offered = delivery.ids().map(id => "{id} {at}")
    is_finished = delivery.is_complete and not delivery.has_bad_rate
    if is_finished { break }
  }

  expect findings.book.offers().map(offer => "{offer.id} {offer.room.name}") == offered
  expect (findings.outcome is :finished) == is_finished
}
