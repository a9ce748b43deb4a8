import ./samples { cite, deed, feet, monument }

with platdeed

test "a report says which call controls each conflict, why, and where it's recorded" {
  expect "{look_up("12-A")}" == """
    Parcel 12-A

    Line shared with 12-B
      Controlling call: N 2°00'00" E (deed D-1948-212 of 1948-03-12, page 1)
      Conflict over the course:
        N 2°00'00" E (deed D-1948-212 of 1948-03-12, page 1)
        N 3°00'00" E (deed D-1953-087 of 1953-01-26, page 1)
        N 2°00'00" E (deed D-1977-540 of 1977-08-30, page 1)
        N 2°00'00" E (deed D-1948-212 of 1948-03-12, page 1) controls, since it was recorded first.
      Conflict over the distance:
        660 feet (deed D-1948-212 of 1948-03-12, page 1)
        655 feet (deed D-1953-087 of 1953-01-26, page 1)
        660 feet (deed D-1977-540 of 1977-08-30, page 1)
        N 2°00'00" E (deed D-1948-212 of 1948-03-12, page 1) controls, since courses outrank distances. The senior distance is 660 feet.

    Documents, senior first
      deed D-1948-212 of 1948-03-12, Alder to Birch
      deed D-1953-087 of 1953-01-26, Alder to Cole
      deed D-1977-540 of 1977-08-30, Birch to Dunn
    """
}

test "a provisional report begins with its gaps" {
  Recorder.lose_page("D-1948-212", 1)
  Recorder.slow_search("12-B", 1h)
  expect "{look_up("12-A")}".starts_with("""
    Parcel 12-A
    PROVISIONAL: what couldn't be read may change any of these rulings.
      Couldn't read page 1 of deed D-1948-212 of 1948-03-12: the recorder doesn't have it
      Couldn't search for the adjoiner 12-B: the recorder didn't answer within time_limit
    """)
}

test "a tie names no winner" {
  boundary = weigh(Line { adjoiner: none, leg: "road" }, [
    cite(feet(1), deed(1950)),
    cite(feet(2), deed(1950)),
  ])
  lines = boundary_lines(boundary)
  expect lines[1] == "Unshared line (road)" and lines[2] == "  No call controls."
  expect boundary.conflicts[0].explanation().starts_with("No call controls")
}

test "a recorder's text can't add a line to the report" {
  call = LineCall { parcel: "A", says: monument("oak\n  No conflicts.") }
  Recorder.record(deed(1950), ["A"], [[call].list()])
  expect "{look_up("A")}".contains("to oak?  No conflicts.")
}
