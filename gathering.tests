import ./lookups { add_deed, along, deed_a, deed_of, look_up_a }
import ./samples { deed, feet }

with platdeed

fn Dossier.page_names(self) -> List<Text> {
  @pages.map(fetched => "{fetched.document.id}/{fetched.page.number}")
}

test "the parcel and its adjoiners are searched, and nobody further off" {
  dossier = gather("12-A", Options {})
  expect dossier.page_names() == ["D-1948-212/1", "D-1977-540/1", "D-1953-087/1", "D-1953-087/2"]
  expect dossier.gaps.is_empty()
  expect Recorder.search(parcel: "12-C") never called
}

test "a plat that's listed under both parcels is fetched once, and can name another adjoiner" {
  calls = [LineCall { parcel: "12-C", adjoiner: "12-A", says: feet(20) }].list()
  Recorder.record(made_up_document("plat", :plat, "2001-01-01"), ["12-B", "12-C"], [calls])
  expect gather("12-A", Options {}).page_names().has("D-1961-301/1")
  expect Recorder.fetch(document: "plat").calls.size == 1
}

test "every neighbor that one page names is searched" {
  calls = [
    LineCall { parcel: "A", adjoiner: "north", says: feet(100) },
    LineCall { parcel: "A", leg: "road", says: feet(100) },
    LineCall { parcel: "north", adjoiner: "far", says: feet(100) },
    LineCall { parcel: "east", adjoiner: "A", says: feet(100) },
    LineCall { parcel: "A", adjoiner: "north", leg: "creek", says: feet(100) },
    LineCall { parcel: "A", adjoiner: "south", says: feet(100) },
  ].list()
  Recorder.record(deed(1990), ["A"], [calls])
  for at, parcel in ["north", "east", "south"] {
    Recorder.record(deed(1950 + at), [parcel], [List<LineCall>()])
  }

  dossier = gather("A", Options {})
  expect dossier.page_names() == ["1990-1/1", "1950-1/1", "1951-1/1", "1952-1/1"]
  expect dossier.gaps.is_empty()
  expect Recorder.search.calls.size == 4
}

test "a missing page is a gap, and the rest are still fetched" {
  Recorder.lose_page("D-1953-087", 1)
  dossier = gather("12-A", Options {})
  expect dossier.gaps is [:unread(Document { id: "D-1953-087", .. }, 1, :missing)]
  expect dossier.pages.size == 3
}

test "the wrong page isn't taken for the right one" {
  (document, number) = each(("D-1953-087", 2), ("D-1948-212", 1))
  Recorder.pages[("D-1953-087", 1)] = Page { document, number, calls: [] }
  expect gather("12-A", Options {}).gaps is [:unread(_, 1, :unavailable("it sent some other page"))]
}

test "an adjoiner that's slow or unknown is a gap" {
  Recorder.slow_search("12-A", 3m)
  Recorder.index["12-C"] = []
  expect gather("12-B", Options {}).gaps
    == [:unsearched("12-A", :timed_out), :unsearched("12-C", :missing)]
  expect gather("12-B", Options { time_limit: 4m }).gaps == [:unsearched("12-C", :missing)]
}

test "a document that's indexed with two dates is a gap" {
  redated = Document { ..deed(1940), id: "D-1948-212" }
  Recorder.index.get_or_insert("12-B", []).push(redated)
  expect gather("12-A", Options {}).gaps is [:listed_differently(_, other)] and other == redated
}

test "a document that's indexed with two orders or page counts is a gap, and the first is used" {
  first = Recorder.index["12-A"][0]
  other = each(Document { ..first, order_in_day: 2 }, Document { ..first, page_count: 2 })
  Recorder.index.get_or_insert(each("12-A", "12-B"), []).push(other)
  dossier = gather("12-A", Options {})
  expect dossier.gaps == [:listed_differently(first, other)]
  expect dossier.pages
      .filter(fetched => fetched.document.id == first.id)
      .map(fetched => fetched.document)
    == [first]
}

test "a document that's indexed once for each of its parties isn't a gap" {
  again = Document { ..Recorder.index["12-A"][0], grantor: "Alder's wife", grantee: "Birch's son" }
  Recorder.index.get_or_insert("12-A", []).push(again)
  dossier = gather("12-A", Options {})
  expect dossier.gaps.is_empty() and dossier.pages.size == 4
}

test "a page that's slow, refused or garbled is a gap that says so" {
  (answer, cause) = each(
    (Recorder.fetch.timed_out, Cause.timed_out),
    (Recorder.fetch.unavailable("closed"), Cause.unavailable("closed")),
    (Recorder.fetch.malformed, Cause.unavailable("its answer was malformed")),
  )
  Recorder.fetch.answer_next(answer)
  expect gather("12-A", Options { max_at_once: 1 }).gaps
    == [:unread(Recorder.index["12-A"][0], 1, cause)]
}

test "the time limit is for each page" {
  Recorder.fetch_time = 90s
  expect gather("12-A", Options { max_at_once: 1 }).gaps.is_empty()
  Recorder.fetch_time = 3m
  expect gather("12-A", Options {}).gaps is [:unread(_, 1, :timed_out), :unread(_, 1, :timed_out)]
}

test "a lookup fails if the parcel itself can't be searched" {
  expect gather("99-Z", Options {}) fails :unsearched(:missing)
  Recorder.search.answer_next(:unavailable("closed"))
  expect gather("12-A", Options {}) fails :unsearched(:unavailable("closed"))
  Recorder.search.answer_next(:malformed)
  expect gather("12-A", Options {}) fails :unsearched(:unavailable("its answer was malformed"))
  Recorder.slow_search("12-A", 1h)
  expect gather("12-A", Options {}) fails :unsearched(:timed_out)
}

test "the caller's deadline ends the lookup, and isn't passed off as a gap" {
  Recorder.fetch_time = 10s
  expect tasks.within(each(5s, 15s), () => gather("12-A", Options {})) fails :canceled
}

test "a deadline that passes during a search ends the lookup" {
  Recorder.slow_search(each("12-A", "12-B"), 10s)
  expect tasks.within(5s, () => gather("12-A", Options {})) fails :canceled
}

test "max_pages is for the whole lookup" {
  expect gather("12-A", Options { max_pages: 4 }) succeeds
  expect gather("12-A", Options { max_pages: 3 }) fails :too_many_pages(3)
  Recorder.index["huge"] = [deed(1900), Document { ..deed(1950), page_count: Int.max_value() }]
  expect gather("huge", Options {}) fails :too_many_pages(10_000)
}

test "pages are fetched side by side, but only so many at once" {
  Recorder.record(
    Document { ..deed(1950), page_count: 8 },
    ["long"],
    List.filled(8, List<LineCall>()),
  )
  Recorder.fetch_time = 10s
  start = Clock.now()
  _ = gather("long", Options { max_at_once: 4 })
  expect 20s <= Clock.now() - start < 21s
}

test "adjoiners are searched side by side, but only so many at once" {
  adjoiners = List.filled_by(8, at => "next-{at}")
  for adjoiner in adjoiners { Recorder.slow_search(adjoiner, 10s) }
  calls = adjoiners.map(adjoiner => LineCall { parcel: "A", adjoiner, says: feet(100) })
  Recorder.record(deed(1950), ["A"], [calls])
  start = Clock.now()
  _ = gather("A", Options { max_at_once: 4 })
  expect 20s <= Clock.now() - start < 21s
}

test "an index entry that's repeated with a second date is one gap" {
  var county = StandIn {}
  add_deed(edit county, "A-1", 1948, along("road", [feet(660)]))
  redated = deed_of("A-1", 1949)
  county.index.get_or_insert("A", []).append([redated, redated])
  expect look_up_a(county).report().gaps == [:listed_differently(deed_a(), redated)]
}
