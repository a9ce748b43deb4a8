// Makes up counties that are as untidy as real ones, for tangled.tests.

import random
import ./platdeed {
  Call, Corner, Course, Distance, Document, LineCall, Monument, ParcelId, Rank, StandIn, Tolerance,
}
import ./samples { acres, deed, feet, heading, monument, north_east, square_feet }

// One thing that a document can say, and the ways to word it. `measure` is a distance's feet, or
// the seconds by which a course's northern end is east of north.
pub data Saying { rank: Rank, measure: Int = 0, wordings: List<Call> }

pub const sayings: List<Saying> = [
  Saying { rank: :monument, wordings: [monument("iron pin"), monument(" Iron  PIN")] },
  Saying { rank: :monument, wordings: [monument("iron pipe")] },
  Saying {
    rank: :course,
    measure: 7200,
    wordings: [north_east(2), :course(Course { from: :south, degrees: 2, toward: :west })],
  },
  Saying {
    rank: :course,
    measure: 9000,
    wordings: [:course(Course { from: :north, degrees: 2, minutes: 30, toward: :east })],
  },
  Saying {
    rank: :course,
    measure: -7200,
    wordings: [:course(Course { from: :south, degrees: 2, toward: :east })],
  },
  Saying {
    rank: :distance,
    measure: 660,
    wordings: [
      feet(660),
      :distance(Distance { amount: 10, unit: :chains }),
      :distance(Distance { amount: 201.168, unit: :meters }),
    ],
  },
  Saying { rank: :distance, measure: 10, wordings: [feet(10)] },
  Saying {
    rank: :distance,
    measure: 165,
    wordings: [
      feet(165),
      :distance(Distance { amount: 10, unit: :rods }),
      :distance(Distance { amount: 250, unit: :links }),
    ],
  },
  Saying { rank: :course, measure: 5400, wordings: [heading("N 1 30 0 E"), heading("S 1 30 0 W")] },
  Saying { rank: :area, wordings: [acres(1), square_feet(43_560, "A")] },
  Saying { rank: :area, wordings: [acres(2), square_feet(87_120, "A")] },
  Saying { rank: :area, wordings: [acres(1, "B"), square_feet(43_560, "B")] },
  Saying { rank: :area, wordings: [acres(2, "B"), square_feet(87_120, "B")] },
]

pub const parcels: List<ParcelId> = ["A", "B", "C", "D", "E"]

pub fn pick<T: Copy + Owned>(choices: [T], edit rng: random.Rng) -> T {
  choices[rng.below(choices.size)]
}

// Every parcel has a document, and some share one. With so few dates, many are recorded together.
pub fn tangled_county(seed: u64) -> StandIn {
  var county = StandIn {}, rng = random.new(seed)
  for at in 0..parcels.size + rng.below(6) {
    owner = parcels[at % parcels.size]
    document = Document {
      ..deed(1950 + rng.below(3), 1 + rng.below(2)),
      id: "doc-{at}",
      kind: if rng.below(3) == 0 { :plat } else { :deed },
      page_count: 1 + rng.below(3),
    }

    pages = List.filled_by(document.page_count, _ => tangled_page(owner, edit rng))
    county.record(document, [owner], pages)
    if rng.below(4) == 0 {
      county.index.get_or_insert(pick(parcels, edit rng), []).push(document)
    }
  }

  county
}

// Most of its calls are on its owner's lines, but a plat also shows those of its neighbors.
fn tangled_page(owner: ParcelId, edit rng: random.Rng) -> List<LineCall> {
  List.filled_by(rng.below(6), _ => {
    parcel = if rng.below(4) == 0 { pick(parcels, edit rng) } else { owner }
    other = pick(parcels, edit rng)
    LineCall {
      parcel,
      adjoiner: if other == parcel { none } else { other },
      leg: if rng.below(5) == 0 { "creek" } else { "" },
      says: pick(pick(sayings, edit rng).wordings, edit rng),
    }
  })
}

// The same county after a plat of every parcel has run each line again, so that no side is silent.
pub fn resurveyed_county(seed: u64) -> StandIn {
  var county = tangled_county(seed)
  calls = county.pages.values().flat_map(page => page.calls)
  plat = Document { ..deed(1990), kind: :plat }
  county.record(plat, parcels.map(parcel => parcel[..]), [
    calls.map(call => LineCall { ..call, says: feet(660) }),
  ])
  county
}

pub const corners: List<Corner> = ["1", "10", "2"]

// The same county with corners on most of its monuments and courses. Many lines share each one.
pub fn with_corners(take original: StandIn, seed: u64) -> StandIn {
  var county = original, rng = random.new(seed ^ 2)
  for _, edit page in county.pages {
    for edit call in page.calls {
      if rng.below(4) == 0 { continue }
      start = pick(corners, edit rng)
      end = pick(corners.filter(corner => corner != start), edit rng)
      call.says = placed(call.says, start, end)
    }
  }

  county
}

pub fn placed(call: Call, start: Corner?, end: Corner?) -> Call {
  match call {
    :monument(it) => :monument(Monument { ..it, corner: start })
    :course(it) => :course(Course { ..it, start, end })
    else => call
  }
}

// The tangled county after it has lost some pages, and can't search for some parcels other than A.
pub fn neglected_county(seed: u64) -> StandIn {
  var county = tangled_county(seed), rng = random.new(~seed)
  for (document, number) in county.pages.keys() {
    if rng.below(10) == 0 { _ = county.pages.swap_remove((document, number)) }
  }

  for parcel in parcels[1..] {
    match rng.below(10) {
      0 => county.slow_search(parcel, 1h)
      1 => _ = county.index.swap_remove(parcel)
      else => {}
    }
  }

  county
}

// The index has an entry for each party, so one mistake in it may be repeated under any parcel.
pub fn misindexed_county(seed: u64) -> StandIn {
  var county = neglected_county(seed), rng = random.new(seed ^ 1)
  documents = county.index.values().flat_map(chain => chain)
  for _ in 0..3 {
    document = pick(documents, edit rng)
    for _ in 0..1 + rng.below(6) {
      county.index.get_or_insert(pick(parcels, edit rng), []).push(Document {
        ..document,
        recorded: pick([document, deed(1949)], edit rng).recorded,
        order_in_day: document.order_in_day + rng.below(2),
        page_count: document.page_count + rng.below(2),
        grantor: "party {rng.below(2)}",
      })
    }
  }

  county
}

// These are at the differences between the sayings, or just short of them.
pub const tolerances: List<Tolerance> = [
  Tolerance { seconds: 1799, feet: 155 },
  Tolerance { seconds: 1800, feet: 494.999999 },
  Tolerance { seconds: 1800, feet: 495 },
  Tolerance { seconds: 3600, feet: 650 },
]
