// Short ways to write calls and documents, for the other tests.

import time
import ./platdeed {
  Amount, Area, Call, CitedCall, Corner, Course, Degrees, Distance, Document, Monument, Tolerance,
}

pub fn monument(description: Str) -> Call { :monument(Monument { description }) }

pub fn marker(description: Str, corner: Corner) -> Call {
  :monument(Monument { description, corner })
}

pub fn north_east(degrees: Degrees) -> Call {
  :course(Course { from: :north, degrees, toward: :east })
}

// Makes a course between two corners. Its bearing is written as "S 80 E".
pub fn run(bearing: Str, start: Corner, end: Corner) -> Call {
  [pole, angle, side] = bearing.words().list() else panic("a bearing has three parts")
  :course(Course {
    from: if pole == "N" { :north } else { :south },
    degrees: angle.to_int() else panic("a test's angle is in whole degrees"),
    toward: if side == "E" { :east } else { :west },
    start,
    end,
  })
}

// Makes a course to the second. Its bearing is written as "S 9 59 41 W".
pub fn heading(written: Str, start: Corner? = none, end: Corner? = none) -> Call {
  [pole, degrees, minutes, seconds, side] = written.words().list() else panic("it has five parts")
  :course(Course {
    from: if pole == "N" { :north } else { :south },
    degrees: degrees.to_int() else panic("that's a number"),
    minutes: minutes.to_int() else panic("that's a number"),
    seconds: seconds.to_int() else panic("that's a number"),
    toward: if side == "E" { :east } else { :west },
    start,
    end,
  })
}

pub const the_course = run("N 10 E", "1", "2")
pub const usual = Tolerance { seconds: 20, feet: 0.1 }

pub fn feet(amount: Amount) -> Call { :distance(Distance { amount }) }
pub fn meters(amount: Amount) -> Call { :distance(Distance { amount, unit: :meters }) }
pub fn acres(amount: Amount, parcel: Str = "A") -> Call { :area(Area { parcel, amount }) }

pub fn square_feet(amount: Amount, parcel: Str) -> Call {
  :area(Area { parcel, amount, unit: :square_feet })
}

pub fn deed(year: Int, order_in_day: Int = 1) -> Document {
  recorded = time.Date.of(year, 6, 1) else panic("a test's year is a real one")
  Document { id: "{year}-{order_in_day}", kind: :deed, recorded, order_in_day, page_count: 1 }
}

pub fn cite(call: Call, document: Document) -> CitedCall { CitedCall { call, document, page: 1 } }
