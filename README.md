# platdeed
A Stet package for settling a boundary. It searches a county recorder's index for a parcel, fetches the deeds and plats of that parcel and its adjoiners, and lines up the calls on each line. For every conflict it reports which call controls, why, and the document and page that it came from. Where the calls name corners, it also walks the parcel and checks its closure.

Monuments outrank courses, courses outrank distances, and area ranks last. At equal rank, the document that was recorded first controls. If the strongest calls differ and neither is senior, the conflict is reported as tied.

## Using it
Add this folder to your project with `stet add DIR county/platdeed`, and write `may use grants.Site, Clock, tasks` below its entry in package.stet. Your program chooses the site, lists it in its own limits (`may connect to recorder.example:443`), and says which requests the package may send there.

```stet
import county/platdeed { Recorder, SiteRecorder }
import grants
import web

fn main() {
  county = web.Client { site: web.site("https://recorder.example") }
  var grant = grants.allow(county, [
    grants.get("/index").allow_extra([], ["parcel"]).max_calls(1000),
    grants.get("/page").allow_extra([], ["document", "number"]).max_calls(40_000),
  ])

  lookup = with grants.Site = edit grant, Recorder = SiteRecorder {} { platdeed.look_up("12-A") }
  match lookup {
    :complete(report) => Console.print("{report}")
    :provisional(report) => Console.print("Don't rely on this yet.\n{report}")
  }
}
```

- A `Report` has its `tolerance`, `boundaries`, `area_conflict`, `walk`, `documents` and `gaps`. Each `Boundary` has its `calls`, strongest first, its `controlling` call and its `conflicts`. A conflict's `ruling` is `:by_rank(call)`, `:by_seniority(call)` or `:tied`.
- A line's corners are the two that its senior course gives. If that gives none, they're all that the line's own calls name. Its `calls` are all of its own, and every fetched monument at one of its corners, wherever that's filed. Monuments at different corners never conflict. If those at one corner differ, each line with that corner has a conflict whose `corner` names it, and which the senior of them controls. A monument with no corner is compared with all of its line's others.
- Unless a line is tied, each of its courses and distances is in conflict until some document gives it with the controlling call, and some document gives it with the senior monument at each of the line's corners. A different document may serve for each, and a tied corner asks for nothing. The controlling call rules the conflict, and `unreached` has the other monuments that caused it.
- Where a stronger call rules a conflict over areas, its `explanation()` names the senior area of each parcel whose areas differ on that line, senior first. It names none for a parcel whose earliest areas are tied.
- `walk` is the parcel's description, or the reason that there's none. See below.
- Every area of the parcel on the fetched pages is compared, whatever line it's filed under. If any differ, `area_conflict` has all of those `calls`, senior first, and the `senior` one, which is none in a tie. It isn't a gap, and changes nothing on any line.
- A report is **provisional** if it has gaps, such as a missing page or an adjoiner's search that timed out. Its rulings cover only what was read, so a junior call may control where the senior deed's page is missing.
- Calls are compared only if they spell a line's parcels and leg alike, so a senior deed that writes `12A` for `12-A` is left out of that line. Spellings aren't guessed at, but there's a gap, which changes no ruling, for:
  - **A side that wasn't heard** (`:unheard`). Each shared line needs a call from a document that the parcel's search listed, and one from a document that the adjoiner's search listed. A plat that both list serves for both, and a monument that's filed under another line serves for neither. A neighbor who's described only by lot and block isn't heard.
  - **A document that doesn't name its parcel** (`:stray`). All of its pages were read and it has calls, but none has on either side a parcel whose search listed it. A parent tract's deed is one.
  - **Lines that join the same corners** (`:same_corners`). The senior courses of two or more lines run between the same two corners, either way round, as when a senior deed names no adjoiner. One gap names those corners and all of those lines.
- **Complete** means that everything listed was read, and that there's no such gap. A misspelling that trips none of these rules still goes unnoticed, as when B's senior deed writes `a` for `A`, and a later deed of B spells it rightly. **Lines without corners still escape the last rule.** If a line's senior course gives no corners, or it has no course or its courses are tied, it can be another of your lines under a second name, and the report can be complete.
- `look_up` fails if the parcel itself can't be searched, if its task is canceled, or if there are too many pages. Its second argument is `Options { time_limit: 2m, max_at_once: 4, max_pages: 10_000, tolerance: Tolerance {} }`, where the time limit is for each request.

There are two demos. The first needs no site, and shows how to provide `Recorder` yourself for a county with an API of its own. The second prints the report on any parcel.

    stet build demo/own_recorder.stet -o tmp/own_recorder && tmp/own_recorder
    stet build demo/main.stet -o tmp/look_up && RECORDER_URL=https://recorder.example tmp/look_up 12-A

## Tolerances
Calls have to agree exactly, unless you set a tolerance:

```stet
platdeed.look_up("12-A", platdeed.Options { tolerance: platdeed.Tolerance { seconds: 20, feet: 0.1 } })
```

`seconds` is for courses, and is a whole number from 0 to 3600. `feet` is for distances in any unit, has up to six decimal places, and can't be negative. Each is zero if it's left out. To check a number that a user typed, write `ToleranceSeconds.of(try text.to_int())` or `ToleranceFeet.of(try Feet.read(text))`, which is none if it's out of range.

- Two courses or distances that differ count as agreeing if they're within tolerance of each other, and of the line's senior one. A difference of exactly the tolerance is within it. Courses differ by the angle between them, even across quadrants, and no tolerance makes up for another corner or the wrong direction.
- So at 0.1 foot, 659.92 and 660.08 feet conflict, even beside a senior 660. If the earliest differ and neither is senior, that rank gets no tolerance on that line.
- Monuments and areas get none. But a document whose course is within tolerance of the controlling one counts as giving it, so its distance and area aren't in conflict just for being outranked. The same goes for a controlling distance.
- A conflict that remains lists all of its calls, even those that are within tolerance. What controls a line, ties, the description and the gaps are the same at any tolerance.
- If either is above zero, the print gives both below the parcel's number, and a line with no conflict says "No conflicts beyond tolerance." In a provisional report, that goes on "among the calls that were compared."

## The description
Each line is walked on its senior course and its senior distance, whatever controls it, clockwise from the corner whose name sorts first. Monuments still hold over courses and distances, and the figures change no ruling. `report.walk` is one of these, none of which is a gap:

| `walk` | When |
|-|-|
| `:described(description)` | Every line can be walked, and they form a single ring of three or more corners. |
| `:blocked(obstacles)` | Some line's senior course or distance is missing or tied, or its senior course gives no corners. Each `Obstacle` has the `line` and its `flaw`. |
| `:no_ring` | Every line can be walked, but they don't form such a ring. |
| `:no_corners` | No call on the parcel's lines names a corner. The printed report then says nothing of a description. |

- A `Description` has its `beginning` and its `steps`. A `Step` has its `line`, its `start` and `end`, the `bearing` in the direction of travel, and the `length` as written. Its `course` and `distance` cite the calls as their documents give them. Its `marker` is what stands at `end`: `:marked(call)`, `:tied` or `:unmarked`.
- `perimeter` and `misclosure`, which is how far the walk ends from its beginning, are in feet, to 0.01. `acres` is the area that it encloses once a straight line has closed it, to 0.001, and `senior_area` is the parcel's own call to compare with that. The figures are F64s, so they keep about 15 digits.
- In a provisional report, `is_provisional` is true, and the description says so even when it's printed by itself.

A description has two limits:
- A ring that crosses itself is described, with its net area and no warning. Loops that turn opposite ways count against each other.
- A monument with no corner doesn't show in it, even one that controls its line.

## Testing with the stand-in recorder
A test in a .tests file that says `with platdeed` gets a sample county, with the lots 12-A, 12-B and 12-C. Time is simulated, so a slow search costs nothing.

```stet
import county/platdeed { Recorder }

test "a missing page and a slow search are both reported" with platdeed {
  Recorder.lose_page("D-1948-212", 1)
  Recorder.slow_search("12-B", 1h)
  expect platdeed.look_up("12-A") is :provisional(report) and report.gaps.size == 2
}

test "any made-up chains of title can be looked up" (seed: u64) {
  with Recorder = platdeed.made_up_county(seed) { expect platdeed.look_up("lot-2") is :complete(_) }
}
```
To serve documents of your own, with corners or without, call `Recorder.record`. platdeed.fakes describes it and the sample county.

## The recorder's protocol
`SiteRecorder` reads calls that have already been transcribed, and not scanned images. It makes two requests, takes a 404 to mean that there's no such parcel or page, and tries a busy site up to four times.

`GET /index?parcel=12-A` lists all of the parcel's deeds and plats in one reply. `grantor` and `grantee` may be left out or `null`.
```json
{"documents": [{"id": "D-1948-212", "kind": "deed", "recorded": "1948-03-12", "order_in_day": 4,
                "page_count": 1, "grantor": "Alder", "grantee": "Birch"}]}
```
`GET /page?document=D-1948-212&number=1` gives the calls on one page.
```json
{"document": "D-1948-212", "number": 1, "calls": [
  {"parcel": "12-A", "adjoiner": "12-B", "says": {"call": "monument", "description": "iron pin", "corner": "2"}},
  {"parcel": "12-A", "adjoiner": "12-B",
   "says": {"call": "course", "from": "north", "degrees": 2, "minutes": 30, "seconds": 0, "toward": "east",
            "start": "1", "end": "2"}},
  {"parcel": "12-A", "leg": "road", "says": {"call": "distance", "amount": 10.5, "unit": "chains"}},
  {"parcel": "12-A", "leg": "road", "says": {"call": "area", "parcel": "12-A", "amount": 10, "unit": "acres"}}
]}
```
A line is known by the parcels on its two sides, in either order, and by its `leg` if they share several. `adjoiner` and `leg` may be left out or `null`. A monument is filed under a line whose end it marks, and an area under the line that it would fix. Distances are in `feet`, `links`, `rods`, `chains` or `meters`, and areas in `acres` or `square_feet`, to at most six decimal places. If `unit` is left out it's feet or acres, and `minutes` and `seconds` are 0. A call can have no fields but those of its own kind, so a course and its distance are two calls. Another kind's field may be there only as `null`.

A monument may give the `corner` that it marks. A course may give the corners that it runs between, `start` and `end`: both or neither, and different. Corner names are county-wide, can't be blank, and are compared and sorted exactly as text. `null` means left out. A provider of your own sets the same fields of `Monument` and `Course`, whose types keep the same rules.

## What's proved
These hold for every report that `look_up` returns, at any tolerance.

**What controls**
- No call on a line outranks its controlling call, and none of equal rank was recorded before it. Of equally senior monuments at different corners, the one whose corner sorts first controls.
- A line has no controlling call just when two of its strongest calls conflict and neither is senior.
- A conflict that names no corner is ruled by its line's controlling call. Its `ruling` gives the right reason: rank if the ranks differ, and otherwise seniority.

**What's in conflict**
- Two calls of equal rank that differ on a line are listed together in a conflict, unless they're:
  - monuments at different corners
  - areas of two parcels, on a line that a stronger call controls
  - courses or distances that are within tolerance of each other, and of the line's senior one
- Two courses or distances on a line that are further apart than the tolerance are always listed together in a conflict.
- A call that the controlling one outranks is in a conflict too, unless one document gives both. For this, a course or distance that counts as agreeing with either stands for it.
- On a line that isn't tied, so is a course or distance that no document gives with the senior monument at one of the line's corners. `unreached` has a senior monument for each such corner and no other, leaving out the controlling call.
- If two of a line's monuments differ at one corner, the line has a conflict that names the corner and lists just its monuments there. If that's a corner of any of your lines, the senior of all the fetched monuments there controls it, and otherwise the senior of those listed does. It's tied just when the earliest differ and neither is senior.
- A line has no conflicts but those.
- There's a conflict over the parcel's area just when two of its fetched areas differ. It cites all of them and nothing else, and names the senior one unless the earliest differ and neither is senior.

**When calls agree**
- Two courses that both give corners agree just when they join the same two, and have one bearing when run from the same one. Any other two agree just when they lie along one line, to the second.
- Two distances, or two areas of one parcel, agree just when they're exactly equal, in whatever units.
- Two courses are within tolerance just when they would agree but for an angle of no more than `seconds`, and two distances just when they're no more than `feet` apart. With both at zero, only calls that agree are within tolerance.
- The report carries the tolerances that it was ruled with.
- Weighing the same calls at two tolerances gives a line the same controlling call, or the same tie. Comparing two whole lookups is only tested.

**Citations**
- Every call on a line is on the fetched page that it cites. Its document's date and order are from an entry that the index gave.
- A line has every fetched call that's filed under it, every fetched monument at its corners, and nothing else. If its senior course gives corners, those two alone are its corners, whatever any other call names.
- Calls are listed strongest first, and senior first within a rank. `documents` has just those that a page was fetched of, senior first.

**The description**
- It walks each of the parcel's lines once, on its senior course and distance, with the bearing in the direction of travel.
- It begins at the corner that sorts first, starts each step where the last one ended, reaches three or more corners once each, and ends where it began.
- Each step gives its corner's senior monument, or says rightly that it's tied or has none. A step's course, distance and monument are on the fetched pages that they cite.
- It's marked provisional just when the report is.
- `walk` is `:no_corners` just when no call on the lines names a corner. Otherwise it's `:blocked` just when some line can't be walked, and then it gives every flaw of every such line, and no other.

**A complete report**
- A report is complete just when it has no gaps.
- The parcel was searched, and so was every adjoiner that a fetched page gives it. Every page of every document that those searches listed was read, and none of those documents was listed with two dates, orders or page counts.
- Each shared line has a call of its own from a document that the parcel's search listed, and one from a document that the adjoiner's search listed.
- Each document that has calls has one on a line of a parcel whose search listed it.
- No two lines have senior courses that join the same corners.

**Where the proofs stop**
- They begin at what `Recorder` answers, and end at the `Report` value. A page counts as fetched, or a parcel as searched, only if `Recorder` gave that answer to that request.
- They know lines and corners only by their spelling. If a senior deed gives your line another adjoiner or leg, or none, it's another line, and a junior call can control yours. The report can still be complete, unless the senior courses of both give the same corners.
- Whether two monuments' descriptions mean the same is only tested, so each rule on monuments that differ depends on that.
- For a provisional report, they cover only the pages that it uses.

## What's only tested
- That a lookup succeeds and is complete when the recorder has everything and there's no unheard side, stray document or pair of lines that join the same corners.
- That a provisional report uses every page that was fetched, and that each gap names the right page, parcel, lines, corners, document and cause.
- That a line's conflict with no corner lists all of the calls of its rank, even those that agree. That no line, call, document or gap is listed twice.
- That lines which form a ring are always described, and never taken for `:no_ring`. That the walk goes clockwise, its three figures, and the senior area beside them.
- That two whole lookups which differ only in tolerance have the same controlling calls, description, gaps and conflict over the parcel's area, and that a tolerance only ever takes conflicts away.
- The time limits, `max_at_once`, `max_pages` and canceling.
- `SiteRecorder`: the requests that it makes, and how it reads the replies.
- The printed report and each conflict's `explanation`, including the page in a citation, the monuments that it cites and the calls that are named as senior.

Whole lookups are also compared with a plain model, on made-up counties that have ties, legs, unshared lines, mixed units, reversed courses, corners, lost pages and failed searches, with tolerances and without. Several are run side by side with injected failures. Descriptions are compared with generated lots whose true shapes are known, and test/longest_walk.stet walks a lot of 40,000 lines. test/most_retracements.stet finds one blunder among 10,000 plats, and test/most_corners.stet one monument that isn't reached.

## What's checked at run time
What a site sends is checked as it's read, so an impossible bearing or date, a corner that breaks the rules, or a call with a misspelled or misplaced field, never reaches a ruling. Whether its index is complete and its transcriptions are true can't be checked here.
