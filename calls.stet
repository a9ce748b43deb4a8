// What a deed or a plat can say about a line, and when two documents say the same thing.

part of platdeed

// The recorder's number for a parcel. It's compared exactly as it's spelled.
pub type ParcelId = Text where not it.is_blank(), "can't be blank"

// The county's name for a point where lines meet. It's compared and sorted exactly as it's spelled.
pub type Corner = Text where not it.is_blank(), "can't be blank"

pub type Amount = Decimal(6) where it > 0

// The usual priorities, strongest first.
pub table Rank | plural: Str {
  monument     | "monuments"
  course       | "courses"
  distance     | "distances"
  area         | "areas"
}

pub type Call = monument(Monument) | course(Course) | distance(Distance) | area(Area)

pub Call is Json { tag = :member("call") }

// What the line runs to, such as "iron pin", and the corner that it marks.
pub data Monument { description: Text, corner: Corner? = none } where not description.is_blank()

pub type Pole = north | south
pub type Side = east | west
pub type Degrees = Int where 0 <= it <= 90
pub type Sixtieths = Int where 0 <= it < 60

// A quadrant bearing, such as N 45°30'00" E, and the corners that it runs between.
pub data Course {
  from: Pole,
  degrees: Degrees,
  minutes: Sixtieths = 0,
  seconds: Sixtieths = 0,
  toward: Side,
  start: Corner? = none,
  end: Corner? = none,
}
  where degrees < 90 or (minutes == 0 and seconds == 0),
    (start is none) == (end is none), "needs both start and end, or neither",
    start is none or start != end, "can't end at the corner where it starts"

pub table LengthUnit | micrometers: Int {
  feet               | 304_800
  links              | 201_168
  rods               | 5_029_200
  chains             | 20_116_800
  meters             | 1_000_000
}

pub data Distance { amount: Amount, unit: LengthUnit = :feet }

pub table AreaUnit | in_square_feet: Int | label: Str {
  acres            | 43_560              | "acres"
  square_feet      | 1                   | "square feet"
}

// An area names its parcel, since ten acres on each side of a line are two different calls.
pub data Area { parcel: ParcelId, amount: Amount, unit: AreaUnit = :acres }

pub fn Call.rank(self) -> Rank {
  match self {
    :monument(_) => :monument
    :course(_) => :course
    :distance(_) => :distance
    :area(_) => :area
  }
}

// Returns the corner of a monument that gives one.
fn Call.marked_corner(self) -> read Corner? {
  claim every corner: Corner { (result == corner) == marks(self, corner) }

  :monument(monument) = self else return none
  monument.corner
}

fn Call.corners(self) -> List<Corner> {
  claim every corner: Corner { result.has(corner) == names_corner(self, corner) }

  match self {
    :monument(Monument { corner: some(corner), .. }) => [corner]
    :course(Course { start: some(start), end: some(end), .. }) => [start, end]
    else => []
  }
}

fn Call.names_a_corner(self) -> Bool {
  claim result == any corner: Corner { names_corner(self, corner) }

  match self {
    :monument(monument) => monument.corner is not none
    :course(course) => course.start is not none
    :distance(_) | :area(_) => false
  }
}

// Says whether two calls mean exactly the same, however each is written. Monuments at different
// corners don't agree.
pub fn Call.agrees_with(self, other: Call) -> Bool {
  claim result == says_the_same(self, other)

  match (self, other) {
    (:monument(a), :monument(b)) => a.key() == b.key() and not @is_apart_from(other)
    (:course(a), :course(b)) => a.is_within(0, b)
    (:distance(a), :distance(b)) => a.exact_length() == b.exact_length()
    (:area(a), :area(b)) => a.parcel == b.parcel and a.exact_size() == b.exact_size()
    else => false
  }
}

// Monuments at different corners neither agree nor contradict each other.
fn Call.contradicts(self, other: Call) -> Bool {
  claim result == are_at_odds(self, other)

  not @is_apart_from(other) and not @agrees_with(other)
}

fn Call.is_apart_from(self, other: Call) -> Bool {
  @marked_corner() is some(here) and other.marked_corner() is some(there) and here != there
}

fn Monument.key(self) -> Text { unicode.name_key(unicode.words(@description).join(" ")) }

const half_turn = 180 * 3600

// Neighbors' deeds run their shared line in opposite directions, so N 45° E and S 45° W are the
// same unless corners say which way each is run.
fn Course.is_within(self, seconds: Int, other: Course) -> Bool {
  turn = (@azimuth() - other.azimuth()).abs()
  is_ahead = min(turn, 2 * half_turn - turn) <= seconds
  is_back = (turn - half_turn).abs() <= seconds
  if @start is none or other.start is none { return is_ahead or is_back }
  (@start == other.start and @end == other.end and is_ahead)
    or (@start == other.end and @end == other.start and is_back)
}

// Returns the seconds of arc clockwise from north, less than a whole turn.
fn Course.azimuth(self) -> Int {
  angle = @degrees * 3600 + @minutes * 60 + @seconds
  match (@from, @toward) {
    (:north, :east) => angle
    (:south, :east) => half_turn - angle
    (:south, :west) => half_turn + angle
    (:north, :west) => (2 * half_turn - angle) % (2 * half_turn)
  }
}

fn Distance.exact_length(self) -> i128 { i128(@amount.units) * i128(@unit.micrometers) }
fn Area.exact_size(self) -> i128 { i128(@amount.units) * i128(@unit.in_square_feet) }

// The rest of this file says when calls agree in a surveyor's terms, for the claims above. It uses
// neither `azimuth` nor the units' tables, so that a slip in those can't change both.

spec fn says_the_same(one: Call, other: Call) -> Bool {
  opaque
  match one {
    :monument(a) =>
      other is :monument(b) and a.key() == b.key() and not mark_two_corners(one, other)
    :course(a) => other is :course(b) and is_same_course(a, b)
    :distance(a) => other is :distance(b) and length_of(a) == length_of(b)
    :area(a) => other is :area(b) and a.parcel == b.parcel and size_of(a) == size_of(b)
  }
}

spec fn are_at_odds(one: Call, other: Call) -> Bool {
  opaque
  not says_the_same(one, other) and not mark_two_corners(one, other)
}

spec fn mark_two_corners(one: Call, other: Call) -> Bool {
  one is :monument(a)
    and other is :monument(b)
    and a.corner is not none
    and b.corner is not none
    and a.corner != b.corner
}

spec fn is_same_course(a: Course, b: Course) -> Bool {
  if a.start is none or b.start is none { return is_along_one_line(a, b) }
  is_due_east_or_west = a.degrees == 90
  is_due_north_or_south = a.degrees == 0 and a.minutes == 0 and a.seconds == 0
  is_run_the_same_way = a.start == b.start and a.end == b.end
  is_run_back = a.start == b.end and a.end == b.start
  is_along_one_line(a, b)
    and (is_run_the_same_way or is_run_back)
    and (is_due_east_or_west or (a.from == b.from) == is_run_the_same_way)
    and (is_due_north_or_south or (a.toward == b.toward) == is_run_the_same_way)
}

// The angle is the same, and so is the quadrant or its opposite. Due north, south, east and west
// are each on the edge of two quadrants, so there the letters don't matter.
spec fn is_along_one_line(a: Course, b: Course) -> Bool {
  is_same_angle = a.degrees == b.degrees and a.minutes == b.minutes and a.seconds == b.seconds
  is_cardinal = a.degrees is 0 | 90 and a.minutes == 0 and a.seconds == 0
  is_same_or_reversed =
    (a.from == b.from and a.toward == b.toward) or (a.from != b.from and a.toward != b.toward)
  is_same_angle and (is_same_or_reversed or is_cardinal)
}

// A chain is 66 feet, 4 rods or 100 links, and a foot is 0.3048 meters. The scale is arbitrary.
spec fn length_of(distance: Distance) -> Int {
  meter = 10_000_000
  foot = meter * 3048 / 10_000
  chain = 66 * foot
  match distance.unit {
    :meters => distance.amount.units * meter
    :feet => distance.amount.units * foot
    :chains => distance.amount.units * chain
    :rods => distance.amount.units * (chain / 4)
    :links => distance.amount.units * (chain / 100)
  }
}

// An acre is ten square chains.
spec fn size_of(area: Area) -> Int {
  match area.unit {
    :square_feet => area.amount.units
    :acres => area.amount.units * (10 * 66 * 66)
  }
}
