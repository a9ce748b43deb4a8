import ./samples { deed, feet }

with platdeed

fn Dossier.page_names(self) -> List<Text> {
  @pages.map(fetched => "{fetched.document.id}/{fetched.page.number}")
}

test "the parcel and its adjoiners are searched, and nobody further off" {
  dossier = gather("12-A", Options {})
  expect dossier.page_names() == ["D-1948-212/1", "D-1977-540/1", "D-1953-087/1", "D-1953-087/2"]
  expect dossier.gaps.is_empty()
  expect Recorder.search(parcel: "12-C") never called
}

test "a plat that's listed under both parcels is fetched once, and can name another adjoiner" {
  calls = [LineCall { parcel: "12-C", adjoiner: "12-A", says: feet(20) }].list()
  Recorder.record(made_up_document("plat", :plat, "2001-01-01"), ["12-B", "12-C"], [calls])
  expect gather("12-A", Options {}).page_names().has("D-1961-301/1")
  expect Recorder.fetch(document: "plat").calls.size == 1
}

test "a missing page is a gap, and the rest are still fetched" {
  Recorder.lose_page("D-1953-087", 1)
  dossier = gather("12-A", Options {})
  expect dossier.gaps is [:unread(Document { id: "D-1953-087", .. }, 1, :missing)]
  expect dossier.pages.size == 3
}

test "the wrong page isn't taken for the right one" {
  (document, number) = each(("D-1953-087", 2), ("D-1948-212", 1))
  Recorder.pages[("D-1953-087", 1)] = Page { document, number, calls: [] }
  expect gather("12-A", Options {}).gaps is [:unread(_, 1, :unavailable("it sent some other page"))]
}

test "an adjoiner that's slow or unknown is a gap" {
  Recorder.slow_search("12-A", 3m)
  Recorder.index["12-C"] = []
  expect gather("12-B", Options {}).gaps
    == [:unsearched("12-A", :timed_out), :unsearched("12-C", :missing)]
  expect gather("12-B", Options { time_limit: 4m }).gaps == [:unsearched("12-C", :missing)]
}

test "a document that's indexed with two dates is a gap" {
  redated = Document { ..deed(1940), id: "D-1948-212" }
  Recorder.index.get_or_insert("12-B", []).push(redated)
  expect gather("12-A", Options {}).gaps is [:listed_differently(_, other)] and other == redated
}

test "a lookup fails if the parcel itself can't be searched" {
  expect gather("99-Z", Options {}) fails :unsearched(:missing)
  Recorder.search.answer_next(:unavailable("closed"))
  expect gather("12-A", Options {}) fails :unsearched(:unavailable("closed"))
  Recorder.slow_search("12-A", 1h)
  expect gather("12-A", Options {}) fails :unsearched(:timed_out)
}

test "the caller's deadline ends the lookup, and isn't passed off as a gap" {
  Recorder.fetch_time = 10s
  expect tasks.within(each(5s, 15s), () => gather("12-A", Options {})) fails :canceled
}

test "max_pages is for the whole lookup" {
  expect gather("12-A", Options { max_pages: 4 }) succeeds
  expect gather("12-A", Options { max_pages: 3 }) fails :too_many_pages(3)
  Recorder.index["huge"] = [deed(1900), Document { ..deed(1950), page_count: Int.max_value() }]
  expect gather("huge", Options {}) fails :too_many_pages(10_000)
}

test "pages are fetched side by side, but only so many at once" {
  Recorder.record(
    Document { ..deed(1950), page_count: 8 },
    ["long"],
    List.filled(8, List<LineCall>()),
  )
  Recorder.fetch_time = 10s
  start = Clock.now()
  _ = gather("long", Options { max_at_once: 4 })
  expect 20s <= Clock.now() - start < 21s
}
