// Runs whole lookups on the counties of tangled_counties.tests, and checks all of each report
// against model.tests.

import random
import tasks
import ./platdeed {
  Boundary, CitedCall, Conflict, Line, Options, Rank, Recorder, Report, Tolerance, look_up,
}
import ./model { age, differ, expect_right_report, of_rank, ranks, research }
import ./tangled_counties {
  misindexed_county, neglected_county, parcels, pick, resurveyed_county, tangled_county, tolerances,
  with_corners,
}

test "a lookup reports just what a surveyor would" (seed: u64) {
  for county in [tangled_county(seed), resurveyed_county(seed)] {
    for parcel in parcels {
      expect_right_report(county, with Recorder = county { look_up(parcel) })
    }
  }
}

test "a lookup whose calls give corners reports just what a surveyor would" (seed: u64) {
  for county in [
    with_corners(tangled_county(seed), seed),
    with_corners(neglected_county(seed), seed),
  ] {
    expect_right_report(county, with Recorder = county { look_up("A") })
  }
}

test "a lookup with a tolerance reports just what a surveyor would" (seed: u64) {
  var rng = random.new(seed ^ 3)
  for county in [resurveyed_county(seed), with_corners(neglected_county(seed), seed)] {
    tolerance = pick(tolerances, edit rng)
    lookup = with Recorder = county { look_up("A", Options { tolerance }) }
    expect_right_report(county, lookup, tolerance)
  }
}

// A tolerance can take away a monument that a conflict cites and leave the conflict, so those are
// listed separately.
fn Report.conflicts(self) -> List<(Line, Conflict)> {
  @boundaries.flat_map(boundary => {
    boundary.conflicts.map(conflict => (boundary.line, Conflict { ..conflict, unreached: [] }))
  })
}

fn Report.unreached(self) -> List<(Line, Rank, CitedCall)> {
  @boundaries.flat_map(boundary => boundary.conflicts.flat_map(conflict => {
    conflict.unreached.map(monument => (boundary.line, conflict.rank, monument))
  }))
}

fn Report.apart_from_conflicts(self) -> Report {
  boundaries = @boundaries.map(boundary => Boundary { ..boundary, conflicts: [] })
  Report { ..self, tolerance: Tolerance {}, boundaries }
}

test "a tolerance only takes conflicts away, and never one over a monument" (seed: u64) {
  var rng = random.new(seed ^ 3)
  with Recorder = with_corners(neglected_county(seed), seed) {
    exact = look_up("A").report()
    loose = look_up("A", Options { tolerance: pick(tolerances, edit rng) }).report()
    expect loose.apart_from_conflicts() == exact.apart_from_conflicts()
    expect loose.conflicts() == exact.conflicts()
      .filter(found => { found.1.rank is :monument or loose.conflicts().has(found) })
    expect loose.unreached().all(found => exact.unreached().has(found))
  }
}

test "each lost page and failed search is a gap, and the rest is still ruled on" (seed: u64) {
  county = neglected_county(seed)
  expect_right_report(county, with Recorder = county { look_up("A") })
}

test "the printed report leaves out no gap, line, conflict, call or document" (seed: u64) {
  county = each(neglected_county(seed), with_corners(neglected_county(seed), seed))
  lookup = with Recorder = county { look_up("A") }
  report = lookup.report()
  var expected = report.gaps.map(gap => "{gap}")
  for boundary in report.boundaries {
    expected.push("{boundary.line}")
    if boundary.controlling is some(winner) { expected.push("Controlling call: {winner}") }
    for conflict in boundary.conflicts {
      expected.extend(conflict.calls.map(cited => "{cited}"))
      expected.push(conflict.explanation())
    }
  }

  if report.area_conflict is some(conflict) {
    expected.extend(conflict.calls.map(cited => "{cited}"))
    expected.push(conflict.explanation())
  }

  expected.extend(report.documents.map(document => "{document}"))
  printed = "{lookup}"
  var found = 0
  for line in printed.lines() {
    if expected.get(found) == line.trim() { found += 1 }
  }

  expect expected[found..] == []
  expect printed.contains("PROVISIONAL") == (lookup is :provisional(_))
  all_clear = match lookup {
    :complete(_) => "No conflicts."
    :provisional(_) => "No conflicts among the calls that were compared."
  }

  expect printed.count("No conflicts") == printed.count(all_clear)
  expect printed.count(all_clear)
    == report.boundaries.count(boundary => boundary.conflicts.is_empty())
}

test "whatever calls fail in lookups that run side by side, a complete report lacks nothing" {
  county = resurveyed_county(3)
  with Recorder = county {
    for parcel in parcels[..3] { expect look_up(parcel) is :complete(_) }
    simulate(() => tasks.each_index(3, f: at => {
      lookup = look_up(parcels[at]) catch :unsearched(_) { return }
      if lookup is :complete(_) { expect_right_report(county, lookup) }
    }))
  }
}

test "tangled counties have ties, legs, unshared lines and calls that agree in other words" {
  boundaries = List
    .filled_by(100, seed => {
      with Recorder = tangled_county(u64(seed)) { look_up("A") }
    })
    .flat_map(lookup => lookup.report().boundaries)

  expect boundaries.any(boundary => boundary.controlling is none)
  expect boundaries.any(boundary => boundary.line.leg != "")
  expect boundaries.any(boundary => boundary.line.adjoiner is none)
  for rank in ranks {
    expect boundaries.any(boundary => {
      rivals = of_rank(boundary.calls, rank)
      not differ(rivals) and rivals.any(rival => rival.call != rivals[0].call)
    })
  }
}

test "tangled counties have corners that are tied and settled, on lines that are and aren't" {
  boundaries = List
    .filled_by(200, seed => {
      with Recorder = with_corners(tangled_county(u64(seed)), u64(seed)) { look_up("A") }
    })
    .flat_map(lookup => lookup.report().boundaries)

  for is_line_tied in [true, false] {
    for is_corner_tied in [true, false] {
      expect boundaries.any(boundary => {
        (boundary.controlling is none) == is_line_tied and boundary.conflicts.any(conflict => {
          conflict.corner is not none and (conflict.ruling is :tied) == is_corner_tied
        })
      })
    }
  }
}

test "tangled counties have courses, distances and areas whose conflicts a tolerance takes away" {
  excused = List.filled_by(200, seed => u64(seed)).flat_map(seed => {
    with Recorder = with_corners(tangled_county(seed), seed) {
      loose = look_up("A", Options { tolerance: tolerances[3] }).report().conflicts()
      look_up("A").report().conflicts().filter(found => not loose.has(found))
    }
  })

  for rank in ranks[1..] { expect excused.any(found => found.1.rank == rank) }
}

test "tangled counties have unheard sides and stray documents" {
  gaps = List
    .filled_by(40, seed => with Recorder = tangled_county(u64(seed)) { look_up("A") })
    .flat_map(lookup => lookup.report().gaps)

  expect gaps.any(gap => gap is :unheard(_, "A"))
  expect gaps.any(gap => gap is :unheard(_, side) and side != "A")
  expect gaps.any(gap => gap is :stray(_))
}

test "tangled counties have lines that join the same corners, and `unreached` monuments" {
  lookups = List.filled_by(100, seed => {
    with Recorder = with_corners(tangled_county(u64(seed)), u64(seed)) { look_up("A") }
  })

  expect lookups.any(lookup => lookup.report().gaps.any(gap => gap is :same_corners(_, _, _)))
  expect lookups.any(lookup => not lookup.report().unreached().is_empty())
}

test "no gap is printed twice, and each other way that a document is listed is a gap" (seed: u64) {
  county = misindexed_county(seed)
  report = with Recorder = county { look_up("A").report() }
  printed = report.gaps.map(gap => "{gap}")
  expect Set.of(printed).keys() == printed

  entries = research(county, "A").chains.values().flat_map(chain => chain)
  ways = Set.of(entries.map(entry => (entry.id, age(entry), entry.page_count)))
  expect report.gaps.count(gap => gap is :listed_differently(_, _))
    == ways.size - Set.of(entries.map(entry => entry.id)).size
}
