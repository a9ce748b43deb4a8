import grants
import web

const listing = `
  {"documents": [
    {"id": "Bk 7/Pg 2", "kind": "deed", "recorded": "1948-03-12", "order_in_day": 4, "page_count": 1,
     "grantor": "Alder", "grantee": "Birch"}
  ]}
  `

const first_page = `
  {"document": "Bk 7/Pg 2", "number": 1, "calls": [
    {"parcel": "12-A", "leg": "road", "says": {"call": "monument", "description": "iron pin"}},
    {"parcel": "12-A", "leg": "road",
     "says": {"call": "course", "from": "north", "degrees": 2, "minutes": 30, "toward": "east"}},
    {"parcel": "12-A", "leg": "road", "says": {"call": "distance", "amount": 10.5, "unit": "chains"}},
    {"parcel": "12-A", "leg": "road", "says": {"call": "area", "parcel": "12-A", "amount": 10}}
  ]}
  `

// The rules are the ones that README.md gives.
fn lent_site(replies: [web.SendResult]) -> grants.FakeSite {
  rules = [
    grants.get("/index").allow_extra([], ["parcel"]).max_calls(1000),
    grants.get("/page").allow_extra([], ["document", "number"]).max_calls(10_000),
  ].list()
  grants.FakeSite { replies, rules }
}

fn look_up_at(edit site: grants.FakeSite, parcel: ParcelId = "12-A") -> Lookup {
  with grants.Site = edit site, Recorder = SiteRecorder {} { look_up(parcel) }
}

test "a lookup reads each kind of call from the site" {
  var site = lent_site([web.reply(200, listing), web.reply(200, first_page)])
  lookup = look_up_at(edit site)
  expect lookup is :complete(_)
  expect lookup.report().boundaries[0].calls.map(cited => "{cited.call}")
    == ["to iron pin", `N 2°30'00" E`, "10.5 chains", "10 acres in 12-A"]
  expect site.sent.map(request => request.path)
    == ["/index?parcel=12-A", "/page?document=Bk%207%2FPg%202&number=1"]
}

test "a parcel's number can't change the request" {
  var site = lent_site([])
  expect look_up_at(edit site, "../x&y=1:#") fails :unsearched(:missing)
  expect site.sent[0].path == "/index?parcel=..%2Fx%26y%3D1%3A%23"
}

test "a busy site is asked again" {
  var site =
    lent_site([web.reply(503), web.reply(200, listing), web.reply(429), web.reply(200, first_page)])
  expect look_up_at(edit site) is :complete(_)
}

test "only a 404 means that a page is missing" {
  (reply, cause) = each(
    (web.reply(404), Cause.missing),
    (web.reply(403), Cause.unavailable("it answered with status 403")),
    (web.reply(500), Cause.unavailable("it answered with status 500")),
  )
  var site = lent_site([web.reply(200, listing), reply])
  expect look_up_at(edit site).report().gaps[0] is :unread(_, 1, found) and found == cause
}

test "a page that can't be read in full is a gap, and none of its calls is used" {
  body = each(
    first_page.replace("10.5", "-10.5"),
    first_page.replace("chains", "varas"),
    first_page.replace(`"calls"`, `"cals"`),
    copy "<html>Please sign in</html>",
  )
  var site = lent_site([web.reply(200, listing), web.reply(200, body)])
  lookup = look_up_at(edit site)
  expect lookup.report().gaps[0] is :unread(_, 1, :unavailable(why))
    and why.contains("couldn't be read")
  expect lookup.report().boundaries.is_empty()
}

test "a request that the program doesn't allow isn't taken for a missing parcel" {
  var site = grants.FakeSite { rules: [] }
  expect look_up_at(edit site) fails :unsearched(:unavailable(_))
}
