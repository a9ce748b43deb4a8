// A report and its parts, as text for people.

part of platdeed

Lookup is Shown {
  fn text(self) -> Text { "{@report()}" }
}

Report is Shown {
  fn text(self) -> Text {
    var lines: List<Text> = ["Parcel {@parcel}"]
    if not @tolerance.is_zero() { lines.push("Tolerances: {@tolerance}") }
    is_provisional = not @gaps.is_empty()
    if is_provisional {
      lines.push("PROVISIONAL: what couldn't be read or compared may change any of these rulings.")
      for gap in @gaps { lines.push("  {gap}") }
    }

    for boundary in @boundaries {
      lines.append(boundary_lines(boundary, is_provisional, @tolerance))
    }

    if @area_conflict is some(conflict) {
      lines.append(["", "Conflict over the area of {@parcel}:"])
      for cited in conflict.calls { lines.push("  {cited}") }
      lines.push("  {conflict.explanation()}")
    }

    if @walk is not :no_corners {
      lines.push("")
      for line in "{@walk}".lines() { lines.push(line) }
    }

    if not @documents.is_empty() { lines.append(["", "Documents, senior first"]) }
    for document in @documents {
      has_parties = not document.grantor.is_empty() and not document.grantee.is_empty()
      parties = if has_parties { ", {document.grantor} to {document.grantee}" } else { "" }
      lines.push("  {document}{parties}")
    }

    lines.map(line => printable(line)).join("\n")
  }
}

fn boundary_lines(boundary: Boundary, is_provisional: Bool, tolerance: Tolerance) -> List<Text> {
  var lines: List<Text> = ["", "{boundary.line}"]
  lines.push(match boundary.controlling {
    some(winner) => "  Controlling call: {winner}"
    none => "  No call controls."
  })

  if boundary.conflicts.is_empty() {
    degree = if tolerance.is_zero() { "" } else { " beyond tolerance" }
    scope = if is_provisional { " among the calls that were compared" } else { "" }
    lines.push("  No conflicts{degree}{scope}.")
  }

  for conflict in boundary.conflicts {
    place = if conflict.corner is some(corner) { " at corner {corner}" } else { "" }
    lines.push("  Conflict over the {conflict.rank.name}{place}:")
    for cited in conflict.calls { lines.push("    {cited}") }
    lines.push("    {conflict.explanation()}")
  }

  lines
}

// Says which call controls, and why.
pub fn Conflict.explanation(self) -> Text uses nothing {
  match @ruling {
    :by_seniority(winner) => "{winner} controls, since it was recorded first."
    :by_rank(winner) => {
      why = "{winner} controls, since {winner.call.rank().plural} outrank {@rank.plural}."
      doubts = @unreached.map(monument => {
        " The documents don't show that every {@rank.name} here runs {monument}."
      })

      why + @senior_remark() + doubts.join("")
    }
    :tied => match @corner {
      some(corner) => {
        "No monument controls corner {printable(corner)}, since the earliest differ and neither is senior."
      }
      none => "No call controls, since the line's strongest calls differ and neither is senior."
    }
  }
}

// A course fixes no length, so a surveyor still needs to know which distance comes next.
fn Conflict.senior_remark(self) -> Text {
  if @rank is :area { return senior_areas_remark(@calls) }
  senior = controlling_call(@calls) else return ""
  if @calls.size == 1 { "" } else { " The senior {@rank.name} is {senior.call}." }
}

// Once a stronger call controls the line, an area is in dispute only with those of its own parcel.
fn senior_areas_remark(areas: [CitedCall]) -> Text {
  seniors = areas
    .group_by(cited => if cited.call is :area(area) { some(area.parcel) } else { none })
    .filter_map((_, own) => if has_contradiction(own) { controlling_call(own) } else { none })
  names = strongest_first(seniors).map(senior => "{senior.call}").join(" and ")
  match seniors.size {
    0 => ""
    1 => " The senior area is {names}."
    else => " The senior areas are {names}."
  }
}

// Says which area is senior.
pub fn AreaConflict.explanation(self) -> Text uses nothing {
  match @senior {
    some(senior) => "{senior} is the senior area, since it was recorded first."
    none => "The areas are tied, since the earliest ones differ and neither is senior."
  }
}

Walk is Shown {
  fn text(self) -> Text {
    match self {
      :described(description) => "{description}"
      :blocked(obstacles) => {
        reasons = obstacles.map(obstacle => "\n  {obstacle}").join("")
        "No description, since these lines can't be walked:{reasons}"
      }
      :no_ring =>
        "No description, since the lines don't form a single ring of three or more corners."
      :no_corners => "No description, since no call on the parcel's lines names a corner."
    }
  }
}

Description is Shown {
  fn text(self) -> Text {
    var lines: List<Text> = ["Description, clockwise from corner {printable(@beginning)}"]
    if @is_provisional {
      lines.push("  PROVISIONAL: what couldn't be read or compared may change this description.")
    }

    for step in @steps { lines.push("  {step}") }
    beside = if @senior_area is some(area) { ", beside the senior area of {area}" } else { "" }
    lines.append([
      "  Monuments hold over courses and distances.",
      "  The perimeter is {@perimeter.to_fixed(2)} feet.",
      "  It misses closing by {@misclosure.to_fixed(2)} feet.",
      "  It encloses {@acres.to_fixed(3)} acres{beside}.",
    ])
    lines.join("\n")
  }
}

Step is Shown {
  fn text(self) -> Text {
    destination = match @marker {
      :marked(monument) => "{monument}"
      :tied => "to corner {printable(@end)}, whose monuments are tied"
      :unmarked => "to corner {printable(@end)}"
    }

    "{@line}: {bearing_text(@bearing)} ({@course.source()}), {@distance}, {destination}"
  }
}

Obstacle is Shown {
  fn text(self) -> Text { "{@line}: {flaw_text(@flaw)}" }
}

table flaw_text(flaw: Flaw) -> Str {
  :no_course              => "it has no course"
  :tied_course            => "its earliest courses differ, and neither is senior"
  :course_without_corners => "its senior course gives no corners"
  :no_distance            => "it has no distance"
  :tied_distance          => "its earliest distances differ, and neither is senior"
}

// The recorder's text mustn't be able to forge a line of the report, or to control a terminal.
// Each part that has some calls this, since a caller may print that part by itself.
fn printable(line: Str) -> Text {
  var text = ""
  for c in line.chars {
    text.push_char(if c.is_unsafe_to_print() { '?' } else { c })
  }

  text
}

Tolerance is Shown {
  fn text(self) -> Text {
    unit = if @seconds == 1 { "second" } else { "seconds" }
    "{@seconds} {unit} for courses, {@feet.text().without_trailing_zeros()} feet for distances"
  }
}

Line is Shown {
  fn text(self) -> Text {
    name = if @adjoiner is some(adjoiner) { "Line shared with {adjoiner}" } else { "Unshared line" }
    printable(if @leg.is_empty() { name } else { "{name} ({@leg})" })
  }
}

Document is Shown {
  fn text(self) -> Text { "{@kind.name} {printable(@id)} of {@recorded}" }
}

Call is Shown {
  fn text(self) -> Text {
    match self {
      :monument(monument) => {
        place = if monument.corner is some(corner) { " at corner {corner}" } else { "" }
        printable("to {monument.description}{place}")
      }
      :course(course) => match (course.start, course.end) {
        (some(start), some(end)) => {
          printable("{bearing_text(course)} from corner {start} to corner {end}")
        }
        else => bearing_text(course)
      }
      :distance(distance) => "{amount_text(distance.amount)} {distance.unit.name}"
      :area(area) => "{amount_text(area.amount)} {area.unit.label} in {printable(area.parcel)}"
    }
  }
}

fn bearing_text(course: Course) -> Text {
  pole = if course.from is :north { "N" } else { "S" }
  side = if course.toward is :east { "E" } else { "W" }
  "{pole} {course.degrees}°{course.minutes.zero_pad(2)}'{course.seconds.zero_pad(2)}\" {side}"
}

fn amount_text(amount: Amount) -> Text { amount.text().without_trailing_zeros() }

CitedCall is Shown {
  fn text(self) -> Text { "{@call} ({@source()})" }
}

fn CitedCall.source(self) -> Text { "{@document}, page {@page}" }

Cause is Shown {
  fn text(self) -> Text {
    match self {
      :missing => "the recorder doesn't have it"
      :timed_out => "the recorder didn't answer within time_limit"
      :unavailable(why) => "the recorder failed: {printable(why)}"
    }
  }
}

Gap is Shown {
  fn text(self) -> Text {
    match self {
      :unsearched(parcel, cause) => "Couldn't search for the adjoiner {printable(parcel)}: {cause}"
      :unread(document, page, cause) => "Couldn't read page {page} of {document}: {cause}"
      :listed_differently(first, other) => {
        id = printable(first.id)
        "The index has {id} both as {entry_text(first)} and as {entry_text(other)}"
      }
      :no_calls => "No page that was read has a call on this parcel's lines"
      :unheard(line, side) => {
        "{line}: {printable(side)}'s side wasn't heard, since none of its documents has a call there"
      }
      :stray(document) => "No call in {document} is on a line of a parcel that it's listed under"
      :same_corners(first, second, lines) => {
        corners = printable("corners {first} and {second}")
        names = lines.map(line => "{line}").join("; ")
        "These lines weren't compared, though their senior courses all join {corners}: {names}"
      }
    }
  }
}

fn entry_text(document: Document) -> Text {
  pages = document.page_count.with_noun("page", "pages")
  "number {document.order_in_day} of {document.recorded} with {pages}"
}

LookupError is Shown {
  fn text(self) -> Text {
    match self {
      :unsearched(cause) => "couldn't search for the parcel: {cause}"
      :too_many_pages(limit) => "the documents have more pages than max_pages, which is {limit}"
      :canceled => "the lookup was canceled, or its caller's time ran out"
    }
  }
}
