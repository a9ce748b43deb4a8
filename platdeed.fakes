// A stand-in county recorder, for the tests of programs that use this package. A test that says
// `with platdeed` gets the sample county.

import random
import sim
import tasks

with Recorder = replaceable(sample_county())

// `search_times` says how long the search for a parcel takes, and `fetch_time` how long a page
// does. A test's time is simulated, so waiting costs nothing. Inside `simulate`, any call may fail.
pub data StandIn {
  index: Map<Text, List<Document>> = Map(),
  pages: Map<(Text, Int), Page> = Map(),
  search_times: Map<Text, Duration> = Map(),
  fetch_time: Duration = 0s,
}

pub StandIn is Recorder {
  fn search(self, parcel: Str) -> Recorder.search uses Sim, tasks {
    if tasks.sleep(@search_times.get(parcel) else 0s) is not :woke { return :canceled }
    if sim.should_fail("search") { return :unavailable("the index is down") }
    :found(@index.get(parcel) else return :missing)
  }

  fn fetch(self, document: Str, page: PageNumber) -> Recorder.fetch uses Sim, tasks {
    if tasks.sleep(@fetch_time) is not :woke { return :canceled }
    if sim.should_fail("fetch") { return :unavailable("the images are down") }
    :found(@pages.get((copy document, page)) else return :missing)
  }
}

// Indexes a document under some parcels. `pages` has the calls on each of its pages.
pub fn StandIn.record(edit self, document: Document, parcels: [Str], pages: [List<LineCall>]) {
  require pages.size == document.page_count

  for parcel in parcels { @index.get_or_insert(parcel, []).push(document) }
  for at, calls in pages {
    @pages[(document.id, at + 1)] = Page { document: document.id, number: at + 1, calls }
  }
}

// The index still counts the page, but fetching it finds nothing.
pub fn StandIn.lose_page(edit self, document: Str, page: PageNumber) {
  _ = @pages.swap_remove((copy document, page)) else panic("only a recorded page can be lost")
}

pub fn StandIn.slow_search(edit self, parcel: Str, takes: Duration) {
  @search_times[parcel] = takes
}

// Makes an index entry. `date` is written as 1948-03-12.
pub fn made_up_document(
  id: DocumentId,
  kind: DocumentKind,
  date: Str,
  pages: PageNumber = 1,
) -> Document {
  recorded = time.Date.parse(date) else panic("a date is written as 1948-03-12")
  Document { id, kind, recorded, order_in_day: 1, page_count: pages }
}

// Three lots of Alder's farm, from west to east: 12-A, 12-B and 12-C.
// - 12-A was sold first. The deed of 12-B gives their shared line another course and distance.
// - The deeds of 12-B and 12-C differ on a distance, and a later plat finds an iron pin there.
pub fn sample_county() -> StandIn {
  var county = StandIn {}
  west_line = calls_between("12-A", "12-B", [bearing(2), in_feet(660)])

  county.record(sale("D-1948-212", "1948-03-12", "Alder", "Birch"), ["12-A"], [west_line])
  county.record(sale("D-1977-540", "1977-08-30", "Birch", "Dunn"), ["12-A"], [west_line])
  county.record(
    Document { ..sale("D-1953-087", "1953-01-26", "Alder", "Cole"), page_count: 2 },
    ["12-B"],
    [
      calls_between("12-B", "12-A", [bearing(3), in_feet(655)]),
      calls_between("12-B", "12-C", [in_feet(650)]),
    ],
  )
  county.record(
    sale("D-1961-301", "1961-05-04", "Alder", "Ellis"),
    ["12-C"],
    [calls_between("12-C", "12-B", [in_feet(648)])],
  )
  county.record(
    made_up_document("P-1989-014", :plat, "1989-10-17"),
    ["12-C"],
    [calls_between("12-C", "12-B", [:monument(Monument { description: "iron pin" })])],
  )

  county
}

fn sale(id: DocumentId, date: Str, grantor: Str, grantee: Str) -> Document {
  Document { ..made_up_document(id, :deed, date), grantor, grantee }
}

fn calls_between(parcel: ParcelId, adjoiner: ParcelId, calls: [Call]) -> List<LineCall> {
  calls.map(says => LineCall { parcel, adjoiner, says })
}

fn bearing(degrees: Degrees) -> Call { :course(Course { from: :north, degrees, toward: :east }) }
fn in_feet(amount: Amount) -> Call { :distance(Distance { amount }) }

// A row of lots named lot-1, lot-2 and so on, which is the same for the same seed. Each lot has a
// chain of one to three deeds, and some have a plat. A document has a page for each line that its
// lot shares, and often differs from the others.
pub fn made_up_county(seed: u64, lots: Count = 5) -> StandIn {
  require lots >= 2

  var county = StandIn {}, rng = random.new(seed), number = 0
  for lot in 1..=lots {
    parcel: ParcelId = "lot-{lot}"
    neighbors = [lot - 1, lot + 1].filter(other => 1 <= other <= lots)
    var year = 1900, owner = "Alder"
    deeds = 1 + rng.below(3)
    for at in 0..deeds + rng.below(2) {
      year += 1 + rng.below(25)
      number += 1
      var document = Document {
        ..made_up_document("{year}-{number}", :plat, "{year}-06-01", neighbors.size),
        order_in_day: number,
      }

      if at < deeds {
        document = Document { ..document, kind: :deed, grantor: owner, grantee: "Owner {number}" }
        owner = document.grantee
      }

      pages = neighbors.map(
        other => calls_between(parcel, "lot-{other}", made_up_calls(parcel, edit rng))
      )
      county.record(document, [parcel], pages)
    }
  }

  county
}

fn made_up_calls(parcel: ParcelId, edit rng: random.Rng) -> List<Call> {
  var calls = List<Call>()
  if rng.below(3) > 0 { calls.push(bearing(2 + rng.below(2))) }
  if calls.is_empty() or rng.below(2) == 0 {
    calls.push(in_feet(if rng.below(3) > 0 { 660 } else { 655 }))
  }

  if rng.below(6) == 0 {
    calls.push(:monument(Monument {
      description: if rng.below(2) == 0 { "iron pin" } else { "stone" },
    }))
  }

  if rng.below(4) == 0 { calls.push(:area(Area { parcel, amount: 10 })) }
  calls
}
