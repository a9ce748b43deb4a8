// Runs whole lookups on made-up counties, and checks them against the stand-in's own shelves.

import tasks
import ./platdeed { CitedCall, Lookup, Recorder, StandIn, look_up, made_up_county }

// Every call between two lots on the pages that the recorder still has.
fn calls_on_shelf(county: StandIn, one: Str, other: Str) -> List<CitedCall> {
  var calls = List<CitedCall>()
  for document in county.index[one] + county.index[other] {
    for number in 1..=document.page_count {
      page = county.pages.get((document.id, number)) else continue
      for call in page.calls {
        if (call.parcel == one and call.adjoiner == other)
            or (call.parcel == other and call.adjoiner == one) {
          calls.push(CitedCall { call: call.says, document, page: number })
        }
      }
    }
  }

  calls
}

// The priorities as a surveyor would apply them by hand. A made-up county has no ties.
fn winner_by_hand(calls: [CitedCall]) -> CitedCall? {
  monuments = calls.filter(cited => cited.call is :monument(_))
  courses = calls.filter(cited => cited.call is :course(_))
  distances = calls.filter(cited => cited.call is :distance(_))
  best = [monuments, courses, distances, copy calls].first_where(group => not group.is_empty())
  (try best).min_by(cited => (cited.document.recorded, cited.document.order_in_day))
}

fn expect_right_winners(county: StandIn, lookup: Lookup) {
  for boundary in lookup.report().boundaries {
    adjoiner = boundary.line.adjoiner else panic("a made-up line has two lots")
    calls = calls_on_shelf(county, lookup.report().parcel, adjoiner)
    expect boundary.calls.size == calls.size
    expect boundary.controlling == winner_by_hand(calls)
  }
}

test "a lookup finds the calls that a surveyor would" (seed: u64) {
  county = made_up_county(seed)
  lookup = with Recorder = county { look_up("lot-3") }
  expect lookup is :complete(report) and report.boundaries.size == 2
  expect_right_winners(county, lookup)
}

test "a lost page is always reported, and never cited" (seed: u64, choice: u8) {
  var county = made_up_county(seed)
  chain = county.index["lot-3"]
  lost = chain[Int(choice) % chain.size]
  county.lose_page(lost.id, 2)

  lookup = with Recorder = county { look_up("lot-3") }
  expect lookup is :provisional(report) and report.gaps == [:unread(lost, 2, :missing)]
  expect_right_winners(county, lookup)
}

test "a neighbor that's missing from the index is always reported" (seed: u64) {
  var county = made_up_county(seed)
  _ = county.index.swap_remove("lot-4")
  lookup = with Recorder = county { look_up("lot-3") }
  expect lookup is :provisional(report) and report.gaps == [:unsearched("lot-4", :missing)]
}

test "whatever calls fail, a complete report is right and no citation is made up" {
  county = made_up_county(7)
  with Recorder = county {
    undisturbed = ["lot-2", "lot-3"].map(parcel => look_up(parcel))
    simulate(() => tasks.each_index(2, f: at => {
      lookup = look_up(undisturbed[at].report().parcel) catch :unsearched(_) { return }
      if lookup is :complete(_) { expect lookup == undisturbed[at] }
      for boundary in lookup.report().boundaries {
        for cited in boundary.calls {
          expect Recorder.fetch.calls.any(call => {
            call.result is :found(page)
              and page.document == cited.document.id
              and page.number == cited.page
          })
        }
      }
    }))
  }
}

test "a made-up chain of title is unbroken, and runs forward in time" (seed: u64) {
  for _, documents in made_up_county(seed).index {
    deeds = documents.filter(document => document.kind is :deed)
    expect deeds[0].grantor == "Alder"
    for at in 1..deeds.size {
      expect deeds[at].grantor == deeds[at - 1].grantee
        and deeds[at].recorded > deeds[at - 1].recorded
    }
  }
}
