// Compares the areas of the parcel that was looked up, whatever lines they're filed under.

part of platdeed

// Every area that the fetched pages give the parcel, senior first, of which some differ. `senior`
// is none in a tie. It controls no line.
pub data AreaConflict { calls: List<CitedCall>, senior: CitedCall? }

fn compare_areas(parcel: Str, pages: [FetchedPage]) -> AreaConflict? {
  claim compares_every_area(result, parcel, pages)

  calls = areas_in(parcel, pages).sorted_by(cited => cited.priority())
  prove are_the_areas(calls, parcel, pages)
  first = try calls.first()
  if calls.all(cited => cited.call.agrees_with(first.call)) {
    prove every a in calls {
      every b in calls { says_the_same(a.call, b.call) }
    }

    return none
  }

  AreaConflict { calls, senior: controlling_call(calls) }
}

// This includes an area that's filed under a line between two other parcels.
fn areas_in(parcel: Str, pages: [FetchedPage]) -> List<CitedCall> {
  claim are_the_areas(result, parcel, pages)

  pages.flat_map(fetched => fetched.page.calls.filter_map(call => {
    if call.says is :area(area) and area.parcel == parcel { citation(call, fetched) } else { none }
  }))
}

// No two areas of the parcel differ, or else there's a conflict that cites all of them and no more.
spec fn compares_every_area(conflict: AreaConflict?, parcel: Str, pages: [FetchedPage]) -> Bool {
  opaque
  match conflict {
    some(found) => are_the_areas(found.calls, parcel, pages) and is_rightly_compared(found)
    none => every one in pages {
      every a in one.page.calls {
        every other in pages {
          every b in other.page.calls {
            if is_area_of(a.says, parcel) and is_area_of(b.says, parcel) {
              says_the_same(a.says, b.says)
            }
          }
        }
      }
    }
  }
}

spec fn are_the_areas(areas: [CitedCall], parcel: Str, pages: [FetchedPage]) -> Bool {
  (every cited in areas {
    is_area_of(cited.call, parcel) and any fetched in pages {
      any call in fetched.page.calls { is_citation(cited, call, fetched) }
    }
  })
    and every fetched in pages {
      every call in fetched.page.calls {
        if is_area_of(call.says, parcel) {
          any cited in areas { is_citation(cited, call, fetched) }
        }
      }
    }
}

spec fn is_rightly_compared(conflict: AreaConflict) -> Bool {
  conflict.calls.any(a => conflict.calls.any(b => not says_the_same(a.call, b.call)))
    and is_strongest_first(conflict.calls)
    and match conflict.senior {
      some(senior) => controls(senior, conflict.calls)
      none => is_dead_heat(conflict.calls)
    }
}

spec fn is_area_of(call: Call, parcel: Str) -> Bool {
  call is :area(area) and area.parcel == parcel
}
