import ./samples { atlas_news, atlas_offered, atlas_details, atlas_withdrawn, stay_with }

// Atlas starts the search, and then gives these replies.
fn fake(replies: List<web.SendResult>) -> web.FakeHttp {
  web.FakeHttp { replies: [web.reply(201, `{"id": "s1"}`)] + replies }
}

fn news(done: Bool, changes: [Text]) -> web.SendResult { web.reply(200, atlas_news(done, changes)) }

fn run(edit http: web.FakeHttp, deadline: Duration = 30s) -> Findings {
  api = web.Client { site: web.site("https://atlas.example") }
  with Http = edit http { search(api, stay_with([8]), deadline) }
}

fn Findings.ids(self) -> List<Text> { @book.offers().map(offer => offer.id) }

test "it starts one search, and asks for the changes after the last that it has" {
  var http = fake([
    news(false, [atlas_offered(1, "a"), atlas_offered(2, "b")]),
    news(false, []),
    news(true, [atlas_offered(4, "c"), atlas_offered(1, "a"), atlas_withdrawn(3, "a")]),
  ])
  findings = run(edit http)
  expect findings.outcome == :finished and findings.ids() == ["b", "c"]
  expect http.sent.map(call => call.url.trim_prefix("https://atlas.example")) == [
    "/searches",
    "/searches/s1/changes?after=0",
    "/searches/s1/changes?after=2",
    "/searches/s1/changes?after=2",
  ]
}

test "errors, garbled replies and gaps are followed by another try" {
  var http = fake([
    web.reply(500),
    web.reply(200, "<html>"),
    news(true, [atlas_offered(1, "a"), atlas_offered(3, "b")]),
    news(true, [atlas_withdrawn(2, "a"), atlas_offered(3, "b")]),
  ])
  findings = run(edit http)
  expect findings.outcome == :finished and findings.ids() == ["b"]
}

test "at the deadline it keeps what has come, and what was going wrong" {
  var http = fake([news(false, [atlas_offered(1, "a")]), news(true, [atlas_offered(3, "b")])])
  findings = run(edit http, 700ms)
  expect findings.outcome == :out_of_time("its reply can't be used: change 2 is missing")
  expect findings.ids() == ["a", "b"]
}

test "a trouble that has passed isn't reported" {
  var http = fake([web.reply(500), news(false, [])])
  expect run(edit http, 700ms).outcome == :out_of_time(none)
}

test "a refusal ends the polling" {
  var http = fake([news(false, [atlas_offered(1, "a")]), web.reply(410)])
  findings = run(edit http)
  expect findings.outcome is :refused(reason) and reason.contains("410")
  expect findings.ids() == ["a"]
}

test "one unreadable offer doesn't spoil the others" {
  var http = fake([news(true, [atlas_offered(1, "a", "[]"), atlas_offered(2, "b")])])
  findings = run(edit http)
  expect findings.ids() == ["b"] and findings.book.unusable().size == 1
}

// Entries that don't say which change they are, or to which offer.
fn unreadable_entry() -> Text {
  each("null", `{}`, `{"type": "withdrawal", "number": 4}`, `{"type": "offer", "id": "z"}`)
}

test "a withdrawal counts whatever else is in its reply, and the search isn't taken as done" {
  (good, bad) = (atlas_withdrawn(3, "a"), unreadable_entry())
  var http = fake([
    news(false, [atlas_offered(1, "a"), atlas_offered(2, "b")]),
    news(true, if each(true, false) { [good, bad] } else { [bad, good] }),
  ])
  findings = run(edit http, 700ms)
  expect findings.ids() == ["b"]
  expect findings.outcome is :out_of_time(some(reason)) and reason.starts_with("its reply can't")
}

test "an entry that can't be read doesn't cost the offers that come after it" {
  bad = `{"type": "withdrawal", "number": 1, "id": 7}`
  var http = fake([news(true, [Text(bad), atlas_offered(2, "a"), atlas_offered(3, "b")])])
  findings = run(edit http, 200ms)
  expect findings.ids() == ["a", "b"] and findings.outcome is :out_of_time(_)
}

test "a change numbered 0 isn't passed over in silence" {
  entry = each(atlas_withdrawn(0, "a"), atlas_offered(0, "b"))
  var http = fake([news(true, [atlas_offered(1, "a"), entry])])
  expect run(edit http, 200ms).outcome is :out_of_time(some(reason)) and reason.contains("number")
}

test "a withdrawal or a replacement after a gap still ends the old offer" {
  var http = fake([
    news(false, [atlas_offered(1, "a"), atlas_offered(2, "b"), atlas_offered(3, "c")]),
    news(true, [atlas_withdrawn(5, "a"), atlas_offered(6, "b", atlas_details.replace("BB", "RO"))]),
  ])
  findings = run(edit http, 700ms)
  expect findings.ids() == ["b", "c"] and findings.book.offers()[0].perks == [:wifi]
  expect findings.outcome == :out_of_time("its reply can't be used: change 4 is missing")
}

test "filling a gap doesn't bring back an offer that's known to be withdrawn, or end the search" {
  var http = fake([news(false, [atlas_withdrawn(3, "a")]), news(true, [atlas_offered(1, "a")])])
  findings = run(edit http, 700ms)
  expect findings.ids() == []
  expect findings.outcome == :out_of_time("its reply can't be used: change 2 is missing")
}

test "a change that names its offer ends the old one, even if the rest can't be read" {
  entry: Text = each(
    `{"type": "offer", "number": 2, "id": "a"}`,
    `{"type": "repricing", "number": 2, "id": "a"}`,
  )
  var http = fake([news(true, [atlas_offered(1, "a"), entry, atlas_offered(3, "b")])])
  findings = run(edit http)
  expect findings.outcome == :finished and findings.ids() == ["b"]
  expect findings.book.unusable() is [("a", _)]
}

test "a change that comes again in another layout or order is only a repeat" {
  (charge, rule) =
    (`{"name": "fee", "amount": 1, "per": "stay", "due": "at_hotel"}`, `{"penalty": {"amount": 5}}`)
  first = atlas_details
    .replace(`"wifi"`, `"wifi", "parking"`)
    .replace(`"taxes": [`, "\"taxes\": [{charge}, ")
    .replace(`"cancellation": [`, "\"cancellation\": [{rule}, ")
  again = atlas_details
    .replace(`"wifi"`, `"Free parking", "wifi"`)
    .replace(`"at_hotel"}`, "\"at_hotel\"\}, {charge}")
    .replace(`100}}`, "100\}\}, {rule}")
  var http = fake([
    news(false, [atlas_offered(1, "a", first)]),
    news(true, [atlas_offered(1, "a", samples.padded(again, ""))]),
  ])
  expect run(edit http).ids() == ["a"]
}

test "a repeated change that can't be priced keeps its own reason" {
  details = atlas_details.replace("100.00", `"free"`)
  var http = fake([
    news(true, [
      atlas_offered(1, "a", details),
      atlas_offered(1, "a", samples.padded(details, "")),
    ]),
  ])
  expect run(edit http).book.unusable() is [("a", reason)] and reason.contains("nightly_rates")
}

// ## A drawn history, delivered in any order, with repeats, gaps and entries that can't be read

type OfferId = a | b | c
data Event { id: OfferId, is_withdrawal: Bool }

// Each number is that of an event in the history, and 0 is an entry that can't be read.
data Delivery { numbers: List<Number>, is_done: Bool } where numbers.size <= 6
type Number = Int where 0 <= it <= 6
type Deliveries = List<Delivery> where it.size <= 5

// The hotel's name shows which version of an offer was kept.
fn entry(history: [Event], number: Number) -> Text {
  if number == 0 { return `{"type": "withdrawal"}` }
  event = history[number - 1]
  if event.is_withdrawal { return atlas_withdrawn(number, event.id.name) }
  atlas_offered(number, event.id.name, atlas_details.replace("Miramar", "{number}"))
}

test "each offer stands as the latest change that was heard left it" (
  history: [Event; 6],
  drawn: Deliveries,
) {
  // Atlas either goes on to tell its whole history, or refuses the next call.
  whole = Delivery { numbers: [1, 2, 3, 4, 5, 6], is_done: true }
  deliveries = if each(true, false) { drawn + [whole] } else { drawn }
  var http =
    fake(deliveries.map(each => news(each.is_done, each.numbers.map(n => entry(history, n)))))
  findings = run(edit http)

  var heard = List<Number>(), in_turn = 0, is_finished = false
  for delivery in deliveries {
    heard.extend(delivery.numbers)
    while delivery.numbers.any(number => number == in_turn + 1) { in_turn += 1 }
    is_finished = delivery.is_done and not delivery.numbers.has(0) and heard.all(n => n <= in_turn)
    if is_finished { break }
  }

  var offered = List<Text>()
  for id in OfferId.all {
    latest = heard.filter(number => number > 0 and history[number - 1].id == id).max() else continue
    if not history[latest - 1].is_withdrawal { offered.push("{id.name} {latest}") }
  }

  expect findings.book.offers().map(offer => "{offer.id} {offer.hotel.name}") == offered
  expect findings.book.unusable() == []
  expect (findings.outcome is :finished) == is_finished
}

// ## Drawn changes, whose numbers may be used more than once

data Notice { id: OfferId, number: SmallNumber, content: Content, ends_reply: Bool }
type SmallNumber = Int where 1 <= it <= 3
type Content = withdrawal | breakfast | half_board | unreadable
type Notices = List<Notice> where it.size <= 8

fn Notice.entry(self) -> Text {
  match @content {
    :withdrawal => atlas_withdrawn(@number, @id.name)
    :breakfast => atlas_offered(@number, @id.name)
    :half_board => atlas_offered(@number, @id.name, atlas_details.replace("BB", "HB"))
    :unreadable =>
      json.object().put("type", "offer").put("number", @number).put("id", @id.name).finish()
  }
}

fn Findings.standing(self, id: Str) -> Text {
  match @book.listings.get(id) {
    none => "withdrawal"
    some(:priced(offer)) => if offer.perks.has(:dinner) { "half_board" } else { "breakfast" }
    some(:unusable(reason)) => if reason.contains("terms") { "unreadable" } else { reason }
  }
}

test "an offer stands as its highest-numbered changes left it, only if they agree" (
  notices: Notices,
) {
  var replies = List<web.SendResult>(), batch = List<Text>()
  for notice in notices {
    batch.push(notice.entry())
    if notice.ends_reply { replies.push(news(false, replace(edit batch, []))) }
  }

  // Changes to some other offer fill any gaps, so that nothing else keeps Atlas from finishing.
  var http =
    fake(replies + [news(true, batch + [1, 2, 3].map(number => atlas_withdrawn(number, "z")))])
  findings = run(edit http)
  expect findings.outcome == :finished

  for id in OfferId.all {
    own = notices.filter(notice => notice.id == id)
    highest = own.map(notice => notice.number).max() else continue
    said = own.filter(notice => notice.number == highest).map(notice => notice.content)
    if said.all(content => content == said[0]) {
      expect findings.standing(id.name) == said[0].name
    } else {
      expect findings.standing(id.name) == "it has two different changes numbered {highest}"
    }
  }
}
