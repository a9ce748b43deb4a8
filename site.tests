import grants
import web
import ./samples { deed, feet }

data Listing is Json { documents: List<Document> }

const listing = `
  {"documents": [
    {"id": "Bk 7/Pg 2", "kind": "deed", "recorded": "1948-03-12", "order_in_day": 4, "page_count": 1,
     "grantor": "Alder", "grantee": "Birch"}
  ]}
  `

const first_page = `
  {"document": "Bk 7/Pg 2", "number": 1, "calls": [
    {"parcel": "12-A", "leg": "road", "says": {"call": "monument", "description": "iron pin"}},
    {"parcel": "12-A", "leg": "road",
     "says": {"call": "course", "from": "north", "degrees": 2, "minutes": 30, "toward": "east"}},
    {"parcel": "12-A", "leg": "road", "says": {"call": "distance", "amount": 10.5, "unit": "chains"}},
    {"parcel": "12-A", "leg": "road", "says": {"call": "area", "parcel": "12-A", "amount": 10}}
  ]}
  `

// The rules are the ones that README.md gives.
fn lent_site(replies: [web.SendResult]) -> grants.FakeSite {
  rules = [
    grants.get("/index").allow_extra([], ["parcel"]).max_calls(1000),
    grants.get("/page").allow_extra([], ["document", "number"]).max_calls(40_000),
  ].list()
  grants.FakeSite { replies, rules }
}

fn look_up_at(edit site: grants.FakeSite, parcel: ParcelId = "12-A") -> Lookup {
  with grants.Site = edit site, Recorder = SiteRecorder {} { look_up(parcel) }
}

test "a lookup reads each kind of call from the site" {
  var site = lent_site([web.reply(200, listing), web.reply(200, first_page)])
  lookup = look_up_at(edit site)
  expect lookup is :complete(_)
  expect lookup.report().boundaries[0].calls.map(cited => "{cited.call}")
    == ["to iron pin", `N 2°30'00" E`, "10.5 chains", "10 acres in 12-A"]
  expect site.sent.map(request => request.path)
    == ["/index?parcel=12-A", "/page?document=Bk%207%2FPg%202&number=1"]
}

fn page_in_feet(document: Str, number: PageNumber, amount: Amount) -> web.SendResult {
  call = LineCall { parcel: "12-A", adjoiner: "12-B", says: feet(amount) }
  web.reply(200, json.encode(Page { document, number, calls: [call] }))
}

test "each page of each document is asked for, and cited, by its own number" {
  junior = Document { ..deed(1990), page_count: 2 }
  senior = Document { ..deed(1950), page_count: 3 }
  var site = lent_site([])
  site.by_path["/index?parcel=12-A"] = web.reply(200, json.encode(Listing { documents: [junior] }))
  site.by_path["/index?parcel=12-B"] = web.reply(200, json.encode(Listing { documents: [senior] }))
  site.by_path["/page?document=1990-1&number=1"] = page_in_feet("1990-1", 1, 91)
  site.by_path["/page?document=1990-1&number=2"] = page_in_feet("1990-1", 2, 92)
  for number in 1..=3 {
    site.by_path["/page?document=1950-1&number={number}"] = page_in_feet("1950-1", number, 50)
  }

  lookup = look_up_at(edit site)
  expect lookup is :complete(_) and site.sent.size == 7
  expect lookup.report().boundaries[0].calls == [
    CitedCall { call: feet(50), document: senior, page: 1 },
    CitedCall { call: feet(50), document: senior, page: 2 },
    CitedCall { call: feet(50), document: senior, page: 3 },
    CitedCall { call: feet(91), document: junior, page: 1 },
    CitedCall { call: feet(92), document: junior, page: 2 },
  ]
}

test "an index entry is read in full" {
  var site = lent_site([web.reply(200, listing), web.reply(200, first_page)])
  recorded = time.Date.of(1948, 3, 12) else panic("that's a real date")
  expect look_up_at(edit site).report().documents == [
    Document {
      id: "Bk 7/Pg 2",
      kind: :deed,
      recorded,
      order_in_day: 4,
      page_count: 1,
      grantor: "Alder",
      grantee: "Birch",
    },
  ]
}

test "a plat whose grantor is null doesn't stop the lookup" {
  body = listing.replace(`"deed"`, `"plat"`).replace(`"Alder"`, "null")
  var site = lent_site([web.reply(200, body), web.reply(200, first_page)])
  expect look_up_at(edit site) is :complete(report) and report.documents[0].grantor == ""
}

test "no date, order or page count is guessed for an index entry" {
  body = each(
    listing.replace("1948-03-12", "1948-02-30"),
    listing.replace("recorded", "filed"),
    listing.replace("order_in_day", "order"),
    listing.replace("page_count", "pages"),
    listing.replace(`"page_count": 1`, `"page_count": 0`),
  )
  var site = lent_site([web.reply(200, body)])
  expect look_up_at(edit site) fails :unsearched(:unavailable(_))
}

test "a parcel's number can't change the request" {
  var site = lent_site([])
  expect look_up_at(edit site, "../x&y=1:#") fails :unsearched(:missing)
  expect site.sent[0].path == "/index?parcel=..%2Fx%26y%3D1%3A%23"
}

test "requests go to the service that's named, with no time limit but the lookup's" {
  var site = lent_site([web.reply(200, listing), web.reply(200, first_page)])
  _ = with grants.Site = edit site, Recorder = SiteRecorder { service: "county" } {
    look_up("12-A")
  }

  expect site.sent.size == 2
  expect site.sent.all(request => request.service == "county" and request.timeout == forever)
}

test "a busy site is asked again" {
  var site =
    lent_site([web.reply(503), web.reply(200, listing), web.reply(429), web.reply(200, first_page)])
  expect look_up_at(edit site) is :complete(_)
}

test "only a 404 means that a page is missing" {
  (reply, cause) = each(
    (web.reply(404), Cause.missing),
    (web.reply(403), Cause.unavailable("it answered with status 403")),
    (web.reply(500), Cause.unavailable("it answered with status 500")),
  )
  var site = lent_site([web.reply(200, listing), reply])
  expect look_up_at(edit site).report().gaps[0] is :unread(_, 1, found) and found == cause
}

test "a page that can't be read in full is a gap, and none of its calls is used" {
  body = each(
    first_page.replace("10.5", "-10.5"),
    first_page.replace("chains", "varas"),
    first_page.replace(`"calls"`, `"cals"`),
    copy "<html>Please sign in</html>",
  )
  var site = lent_site([web.reply(200, listing), web.reply(200, body)])
  lookup = look_up_at(edit site)
  expect lookup.report().gaps[0] is :unread(_, 1, :unavailable(why))
    and why.contains("couldn't be read")
  expect lookup.report().boundaries.is_empty()
}

test "a call with a misspelled field isn't read as some other call" {
  (field, slip, place) = each(
    ("unit", "units", "calls[2].says"),
    ("minutes", "mins", "calls[1].says"),
    ("leg", "adjoining", "calls[0]"),
  )
  body = first_page.replace("\"{field}\"", "\"{slip}\"")
  var site = lent_site([web.reply(200, listing), web.reply(200, body)])
  expect look_up_at(edit site).report().gaps[0] is :unread(_, 1, :unavailable(why))
    and why.contains("\"{place}.*\": isn't allowed here")
}

test "a distance that's sent inside a course isn't silently dropped" {
  body = first_page.replace(`"toward": "east"`, `"toward": "east", "amount": 200`)
  var site = lent_site([web.reply(200, listing), web.reply(200, body)])
  expect look_up_at(edit site) is :provisional(report)
    and report.gaps[0] is :unread(_, 1, :unavailable(why))
    and why.contains("calls[1].says.amount")
}

fn page_saying(says: json.Tree) -> Text {
  `{"document": "d", "number": 1, "calls": [{"parcel": "A", "says": ` + says.json() + "}]}"
}

test "whichever field of one call is added to another, none that's sent is lost" (
  call: Call,
  other: Call,
) {
  for extra in json.parse(json.encode(other)).root().entries() {
    var sent = json.parse(json.encode(call)).tree()
    if sent.get(extra.name) is not none { continue }
    expect sent.put(extra.name, extra.value.tree())
    if call is :monument(monument) and other is :monument(marked) {
      expect read_page(page_saying(sent)).calls[0].says
        == :monument(Monument { ..monument, corner: marked.corner })
    } else {
      expect read_page(page_saying(sent)) fails json.Error { .. }
    }

    // A null says nothing, so a site may send one row of fields for every kind of call.
    expect sent.put(extra.name, :null)
    expect read_page(page_saying(sent)).calls[0].says == call
  }
}

test "a site may add fields of its own outside the calls" {
  var site = lent_site([
    web.reply(200, listing.replace(`"kind"`, `"fee": 2, "kind"`)),
    web.reply(200, first_page.replace(`"number"`, `"image": "7-2.tif", "number"`)),
  ])
  expect look_up_at(edit site) is :complete(_)
}

test "any page that follows the protocol is read as it was written" (page: Page) {
  expect read_page(json.encode(page)) == page
}

// Writes each name that's blank as null, as a site that's backed by a database would.
fn reply_with_nulls(body: Str) -> web.SendResult { web.reply(200, body.replace(`":""`, `":null`)) }

test "a record is read the same if its blank fields are sent as null" (
  entry: Document,
  call: LineCall,
) {
  grantor = each(entry.grantor, "")
  grantee = each(entry.grantee, "")
  documents = [Document { ..entry, grantor, grantee }].list()
  page = Page { document: "d", number: 1, calls: [LineCall { ..call, leg: each(call.leg, "") }] }
  var site = lent_site([
    reply_with_nulls(json.encode(Listing { documents })),
    reply_with_nulls(json.encode(page)),
  ])

  with grants.Site = edit site, Recorder = SiteRecorder {} {
    expect Recorder.search("A") == :found(documents)
    expect Recorder.fetch("d", 1) == :found(page)
  }
}

test "a unit that's left out is feet or acres" {
  page = read_page(first_page.replace(`, "unit": "chains"`, ""))
  expect page.calls[2..].map(call => "{call.says}") == ["10.5 feet", "10 acres in 12-A"]
}

test "the index comes in one reply, so a link to more of it isn't followed" {
  body = listing.replace(`"documents"`, `"next": "/index?parcel=12-A&from=2", "documents"`)
  var site = lent_site([web.reply(200, body), web.reply(200, first_page)])
  expect look_up_at(edit site) is :complete(_) and site.sent.size == 2
}

test "no unit or angle is guessed for a null" {
  body = first_page.replace(each(`"chains"`, "30"), "null")
  expect read_page(body) fails json.Error { .. }
}

test "a request that the program doesn't allow isn't taken for a missing parcel" {
  var site = grants.FakeSite { rules: [] }
  expect look_up_at(edit site) fails :unsearched(:unavailable(_))
}

// Looks up A at a site where the one page of B-1 gives this call on the line that they share.
fn look_up_with_call_of_b(says: Str) -> Lookup {
  var site = lent_site([])
  for (parcel, year, call) in [("A", 1948, json.encode(feet(660))), ("B", 1953, copy says)] {
    id = "{parcel}-1"
    listed = Listing { documents: [Document { ..deed(year), id }] }
    calls = `[{"parcel": "B", "adjoiner": "A", "says": ` + call + "}]"
    site.by_path["/index?parcel={parcel}"] = web.reply(200, json.encode(listed))
    site.by_path["/page?document={id}&number=1"] =
      web.reply(200, "\{\"document\": \"{id}\", \"number\": 1, \"calls\": {calls}}")
  }

  look_up_at(edit site, "A")
}

fn course_with(corners: Str) -> Text {
  `{"call": "course", "from": "north", "degrees": 10, "toward": "east", ` + corners + "}"
}

fn stone_with(corners: Str) -> Text {
  `{"call": "monument", "description": "stone", ` + corners + "}"
}

test "a page whose corners break the rules is unread" {
  says = each(
    course_with(`"start": "4"`),
    course_with(`"end": "3"`),
    course_with(`"start": "4", "end": null`),
    course_with(`"start": "3", "end": "3"`),
    course_with(`"start": "", "end": "3"`),
    course_with(`"start": "4", "end": " "`),
    course_with(`"corner": "3"`),
    stone_with(`"corner": ""`),
    stone_with(`"corner": " "`),
    stone_with(`"corner": 3`),
    stone_with(`"start": "4", "end": "3"`),
    copy `{"call": "distance", "amount": 660, "corner": "3"}`,
  )
  expect look_up_with_call_of_b(says) is :provisional(report)
    and report.gaps is [:unread(Document { id: "B-1", .. }, 1, :unavailable(_))]
}

test "corners are read as they're spelled, and a null one is left out" {
  (says, text) = each(
    (stone_with(`"corner": "3"`), "to stone at corner 3"),
    (stone_with(`"corner": null`), "to stone"),
    (course_with(`"start": "a", "end": "A "`), `N 10°00'00" E from corner a to corner A `),
    (course_with(`"start": null, "end": null`), `N 10°00'00" E`),
  )
  expect look_up_with_call_of_b(says) is :complete(report)
    and "{report.boundaries[0].calls[0].call}" == text
}
