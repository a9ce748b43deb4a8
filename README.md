# platdeed
This Stet package helps a land surveyor settle a boundary. It searches a county recorder's index for a parcel, fetches the deeds and plats of that parcel and its adjoiners, and lines up what they say about each line. Wherever they conflict, it reports which call controls, why, and the page that the call is on.

A *call* is one thing that a document says about a line. Monuments outrank courses, courses outrank distances, and area ranks last. At equal rank, the document that was recorded first is *senior*, and controls. If the strongest calls differ and neither is senior, the conflict is reported as tied.

## A first report
This example needs no site. Run it from this folder:

    stet run demo/own_recorder.stet

```text
Parcel Orchard

Line shared with Mill lot
  Controlling call: to white oak (deed Book 9/52 of 1936-05-01, page 1)
  Conflict over the distance:
    3 chains (deed Book 4/17 of 1911-05-01, page 1)
    205 feet (deed Book 9/52 of 1936-05-01, page 1)
    to white oak (deed Book 9/52 of 1936-05-01, page 1) controls, since monuments outrank distances. The senior distance is 3 chains.

Documents, senior first
  deed Book 4/17 of 1911-05-01
  deed Book 9/52 of 1936-05-01
```

The two deeds differ on the distance. The junior deed's oak controls the line anyway, since it's a monument.

Here is that program. It provides the `Recorder` port from two deeds in memory, and calls `look_up`. A county with an API of its own needs a provider like this one, which can read an amount from text by `json.decode<Amount>(text)`.

```stet
import platdeed { Call, Distance, Document, LineCall, Monument, Page, PageNumber, Recorder }
import time

// A deed of one page, whose calls are all on the line between its parcel and one adjoiner.
data Deed { id: Text, year: Int, parcel: Text, adjoiner: Text, calls: List<Call> }

type Cabinet { deeds: List<Deed> }

Cabinet is Recorder {
  fn search(self, parcel: Str) -> Recorder.search {
    :found(@deeds.filter(deed => deed.parcel == parcel).map(deed => {
      recorded = time.Date.of(deed.year, 5, 1) else panic("the years below are real")
      Document { id: deed.id, kind: :deed, recorded, order_in_day: 1, page_count: 1 }
    }))
  }

  fn fetch(self, document: Str, page: PageNumber) -> Recorder.fetch {
    deed = @deeds.first_where(deed => deed.id == document and page == 1) else return :missing
    calls = deed.calls.map(says => LineCall { parcel: deed.parcel, adjoiner: deed.adjoiner, says })
    :found(Page { document, number: page, calls })
  }
}

fn main() {
  senior = Deed {
    id: "Book 4/17",
    year: 1911,
    parcel: "Mill lot",
    adjoiner: "Orchard",
    calls: [:distance(Distance { amount: 3, unit: :chains })],
  }

  junior = Deed {
    id: "Book 9/52",
    year: 1936,
    parcel: "Orchard",
    adjoiner: "Mill lot",
    calls: [:distance(Distance { amount: 205 }), :monument(Monument { description: "white oak" })],
  }

  with Recorder = Cabinet { deeds: [senior, junior] } {
    Console.print("{platdeed.look_up("Orchard")}")
  }
}
```

## Looking up a parcel at a county's site
Add this folder to your project with `stet add DIR county/platdeed`, and write `may use grants.Site, Clock, tasks` below its entry in package.stet. You then import it as `county/platdeed`. Your program chooses the site, lists it in its own limits (`may connect to recorder.example:443`), and says which requests the package may send there.

```stet
import county/platdeed { Recorder, SiteRecorder }
import grants
import web

fn main() {
  county = web.Client { site: web.site("https://recorder.example") }
  var grant = grants.allow(county, [
    grants.get("/index").allow_extra([], ["parcel"]).max_calls(1000),
    grants.get("/page").allow_extra([], ["document", "number"]).max_calls(40_000),
  ])

  lookup = with grants.Site = edit grant, Recorder = SiteRecorder {} { platdeed.look_up("12-A") }
  match lookup {
    :complete(report) => Console.print("{report}")
    :provisional(report) => Console.print("Don't rely on this yet.\n{report}")
  }
}
```

demo/main.stet does this for any parcel:

    stet build demo/main.stet -o tmp/look_up && RECORDER_URL=https://recorder.example tmp/look_up 12-A

`look_up` fails if the parcel itself can't be searched, if its task is canceled, or if there are too many pages. Its second argument is `Options { time_limit: 2m, max_at_once: 4, max_pages: 10_000, tolerance: Tolerance {} }`, where the time limit is for each request.

## Reading a report
A report has a `Boundary` for each line, with its `calls`, its `controlling` call and its `conflicts`. Calls conflict if they're of one rank and differ. A weaker call also conflicts unless it's *given with* the controlling one, which means that one document gives both. A course or a distance has to be given with the senior monument at each of the line's corners, too. The parcel's areas are compared across all of its lines, in `area_conflict`.

Where the calls name corners, `walk` describes the parcel. It goes clockwise on each line's senior course and distance, and gives the perimeter, how far it misses closing, and the acres. If the lines can't be walked, it says why.

A report is **complete** unless it has `gaps`. With gaps it's **provisional**, and a junior call may control where a senior one was missed. These are gaps:
- A page couldn't be read, an adjoiner couldn't be searched, or the index lists a document in two ways.
- No page has a call on the parcel's lines.
- A shared line has no call from the documents of one of its two parcels.
- A document has calls, but none is on a line of a parcel that it's listed under.
- The senior courses of two lines join the same corners, so they may be one line under two names.

`stet doc platdeed.Report` describes a report's fields, and NOTES.md has the finer rules.

### Tolerances
Calls have to agree exactly, unless you set a tolerance:

```stet
platdeed.look_up("12-A", platdeed.Options { tolerance: platdeed.Tolerance { seconds: 20, feet: 0.1 } })
```

Two courses or distances then count as agreeing if they're within tolerance of each other, and of the line's senior one. Monuments and areas get none. To check a number that a user typed, write `ToleranceSeconds.of(try text.to_int())` or `ToleranceFeet.of(try Feet.read(text))`, which is none if it's out of range.

## Limits
A complete report can still mislead you in these ways:
- The index is trusted to list each parcel's whole chain of title, and the transcriptions are trusted to be true.
- A parcel that touches only at a corner isn't searched, so its senior monument is missed.
- A later deed doesn't inherit its chain's date, so it can lose to the junior chain's first deed.
- Names are compared exactly as they're spelled. A misspelled corner, unshared leg or parcel of an area can hide a conflict. So can a neighbor's senior deed that misspells your parcel, if a later one spells it rightly.
- If a senior deed gives your line another adjoiner or leg, or none, that makes a second line, and a junior call can control yours. This goes unnoticed unless the senior courses of both lines give the same corners.
- A call that a page gives from each side of its line is listed twice.

The description has these limits:
- An area with no adjoiner and no leg can make a line of its own, which blocks the description.
- A distance that the senior deed gives in two units blocks it too, if the two differ at all.
- A ring that crosses itself is described with its net area, and no warning.
- A monument with no corner doesn't show in it, even one that controls its line.

A lookup has these:
- One bad index entry fails that whole search. That's a gap for an adjoiner, and fails the lookup for your own parcel.
- A line with thousands of corners, and thousands of distances that aren't all within tolerance, can take quadratic time.

## Testing with the stand-in recorder
A test in a .tests file that says `with platdeed` gets a sample county, with the lots 12-A, 12-B and 12-C. Time is simulated, so a slow search costs nothing.

```stet
import county/platdeed { Recorder }

test "a missing page and a slow search are both reported" with platdeed {
  Recorder.lose_page("D-1948-212", 1)
  Recorder.slow_search("12-B", 1h)
  expect platdeed.look_up("12-A") is :provisional(report) and report.gaps.size == 2
}

test "any made-up chains of title can be looked up" (seed: u64) {
  with Recorder = platdeed.made_up_county(seed) { expect platdeed.look_up("lot-2") is :complete(_) }
}
```
To serve documents of your own, with corners or without, call `Recorder.record`. platdeed.fakes describes it and the sample county.

## The recorder's protocol
`SiteRecorder` reads calls that have already been transcribed, and not scanned images. It makes two requests, takes a 404 to mean that there's no such parcel or page, and tries a busy site up to four times.

`GET /index?parcel=12-A` lists all of the parcel's deeds and plats in one reply. `grantor` and `grantee` may be left out or `null`.
```json
{"documents": [{"id": "D-1948-212", "kind": "deed", "recorded": "1948-03-12", "order_in_day": 4,
                "page_count": 1, "grantor": "Alder", "grantee": "Birch"}]}
```
`GET /page?document=D-1948-212&number=1` gives the calls on one page.
```json
{"document": "D-1948-212", "number": 1, "calls": [
  {"parcel": "12-A", "adjoiner": "12-B", "says": {"call": "monument", "description": "iron pin", "corner": "2"}},
  {"parcel": "12-A", "adjoiner": "12-B",
   "says": {"call": "course", "from": "north", "degrees": 2, "minutes": 30, "seconds": 0, "toward": "east",
            "start": "1", "end": "2"}},
  {"parcel": "12-A", "leg": "road", "says": {"call": "distance", "amount": 10.5, "unit": "chains"}},
  {"parcel": "12-A", "leg": "road", "says": {"call": "area", "parcel": "12-A", "amount": 10, "unit": "acres"}}
]}
```
A line is known by the parcels on its two sides, in either order, and by its `leg` if they share several. `adjoiner` and `leg` may be left out or `null`. A monument is filed under a line whose end it marks, and an area under the line that it would fix. Distances are in `feet`, `links`, `rods`, `chains` or `meters`, and areas in `acres` or `square_feet`, to at most six decimal places. If `unit` is left out it's feet or acres, and `minutes` and `seconds` are 0. A call can have no fields but those of its own kind, so a course and its distance are two calls. Another kind's field may be there only as `null`.

A monument may give the `corner` that it marks. A course may give the corners that it runs between, `start` and `end`: both or neither, and different. Corner names are county-wide, can't be blank, and are compared and sorted exactly as text. `null` means left out. A provider of your own sets the same fields of `Monument` and `Course`, whose types keep the same rules.

## What's proved
These hold for every report that `look_up` returns, at any tolerance. The proofs begin at what `Recorder` answers and end at the `Report` value, so for a provisional report they cover only the pages that it uses.

- **The right call controls.** No call on a line outranks its controlling call, and none of equal rank was recorded before it. A line is tied just when two of its strongest calls conflict and neither is senior. Each of your corners is ruled in the same way, among all of the fetched monuments there. Each ruling gives the true reason.
- **No conflict is missed or made up.** Two calls of one rank that differ on a line are listed together in a conflict, unless they're monuments at different corners, two parcels' areas on a line that a stronger call controls, or within tolerance of each other and of the senior one. Unless a line is tied, a weaker call that isn't given with its controlling call is in a conflict too, and so is a course or distance that isn't given with a corner's senior monument. A line has no other conflicts. The parcel's area is in conflict just when two of its fetched areas differ.
- **Measurements are compared exactly,** across units and quadrants. With both tolerances at zero, only calls that agree are within tolerance. Weighing the same calls at two tolerances gives a line the same controlling call.
- **Citations are real.** Every call is on the fetched page that it cites, and its document's date is one that the index gave. A line has every fetched call that's filed under it, every fetched monument at its corners, and nothing else. If its senior course gives corners, those two alone are its corners.
- **A description walks each line once,** on its senior course and distance, and ends where it began. Each step gives its corner's senior monument. It's marked provisional just when the report is. If the calls name corners but some lines can't be walked, the report gives every reason.
- **A complete report has read all that was listed.** The parcel and each adjoiner that a page gives it were searched, every listed page was read, and no document was listed with two dates, orders or page counts. Both sides of each shared line were heard, each document with calls names a parcel that it's listed under, and no two lines' senior courses join the same corners.

## What's only tested
- Whether two monuments' descriptions mean the same is only tested, and each rule on monuments that differ depends on that.
- It's only tested that a lookup is complete when nothing is lacking, that a provisional one uses every page that was fetched, and that each gap names the right things.
- It's only tested that a conflict with no corner lists all of its rank's calls, and that no line, document or gap is listed twice.
- It's only tested that a ring is always described, that the walk goes clockwise, and that its figures and the senior area beside them are right.
- It's only tested that a tolerance changes nothing in a whole lookup except to take conflicts away.
- The time limits, `max_at_once`, `max_pages`, canceling, `SiteRecorder` and all printed text, including explanations, are only tested. What a site sends is checked as it's read, so an impossible call never reaches a ruling.

The tests compare whole lookups with a plain model on untidy made-up counties, run several side by side with injected failures, and check descriptions against lots whose true shapes are known. The scripts in test/ run lookups of 10,000 pages. To check everything, run `stet prove --thorough` and then `stet test --thorough --scripts`.
