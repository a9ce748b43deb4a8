# Notes

## Rules that must always hold
The claims of `look_up`, in lookup.stet, refer to these by name.

1. **Rank.** A monument always outranks a course, a course outranks a distance, and area ranks below everything, so an area never controls a line that has any other kind of call.
2. **Seniority.** On a shared boundary, a junior deed's call never prevails over the senior deed's call of equal rank. Nor does a junior monument control one of my corners over a senior one.
3. **Citations.** Every controlling call, and every call in a description, cites a document that was really fetched, and the page that the call is on.
4. **Conflicts.** No disagreement between the fetched documents goes unreported. That includes two differing areas of my parcel, and two differing monuments at one of my corners. Two courses or distances on a line that differ count as agreeing only if they're within my tolerance of each other and of the line's senior one.
5. **Completeness.** I'm never told that a report is complete when a page or a neighbor's records couldn't be read, a side of a shared line wasn't heard, a document's calls all miss its parcel, or the senior courses of two lines join the same corners.
6. **Corners.** A junior document never changes the corners that my line's senior course gives.
7. **Description.** A description walks every line of my parcel once, on its senior course and distance.
8. **Tolerance.** A tolerance never changes what controls a line, a tie, the description or the gaps. With both tolerances at zero, calls agree only if they're exactly the same, and the print says nothing of tolerance.

## Other rules
### What controls
- Seniority is the order of recording: the date, and then the recorder's order within that day. A plat takes its place in that order as a deed does. Dates of signing and notice of an unrecorded deed aren't weighed.
- Strongest calls that conflict are tied if they're in one document or were recorded together. On a tied line, only calls of equal rank are compared. A conflict at a corner is ruled by itself, so it can be settled on a tied line, or tied on a settled one. Every other conflict is ruled by the line's controlling call.
- Of equally senior calls that don't conflict, one that gives corners controls before one that doesn't, and then the monument whose corner sorts first. A line's senior course is chosen in the same way. Corner names are sorted by their bytes, so "10" comes before "2", and "Z" before "a".
- Calls are listed strongest first, and senior first within a rank. Equally senior monuments are listed by corner, after any that has none. `documents` has just those that a page was fetched of, senior first.

### When calls agree
- Two monuments agree if their descriptions differ only in capitals, or in the spaces around their words, and they aren't at different corners. "Ironpin" isn't "iron pin". Natural and artificial monuments have the same rank.
- A course agrees with its reverse, unless both give corners. Then they have to join the same two, and have one bearing when run from the same one. Bearings are taken as written, with no correction for their basis. A foot is 0.3048 meters.
- A tolerance is a whole number of seconds from 0 to 3600, and of feet to six decimal places, not negative. A difference of exactly the tolerance is within it. Courses differ by the angle between them, even across quadrants, and a tolerance loosens only the bearing.
- A tolerance applies to a line that has a senior course or distance, whatever controls it, and even if stronger calls leave it tied. If the earliest courses differ at all and neither is senior, there's no senior course, and the line's courses get no tolerance. The same goes for distances.
- If either tolerance is above zero, the print gives both, and a line with no conflict says "No conflicts beyond tolerance." In a provisional report, a line with no conflict adds "among the calls that were compared."
- A conflict that names no corner lists all of the line's calls of its rank, even those that agree or are within tolerance.

### Corners
- If a line's senior course gives no corners, or it has none because its courses are tied, its corners are all that its own calls name, even those of a junior course that's overruled. A monument at one of a line's corners is cited once for each line that it's filed under.
- If the monuments at one corner differ, each line with that corner has a conflict that names it. If a monument with no corner differs from any other on its line, the conflict names no corner, and comes after those at its corners.
- A monument that's filed under a line stays on it, and can control it, even if it's at neither of the line's corners. If two of those differ at one corner, the conflict lists only the line's own. If that's a corner of another of my lines, the conflict takes the corner's ruling, which may cite an older monument that's filed elsewhere.

### Being given with a stronger call
- No ruling uses geometry. A different document may give a call with the controlling call and with each corner's monument. A tied corner asks for nothing.
- A monument at one of the line's corners counts whatever line it's filed under, but a stone at one corner isn't the stone at another. A monument with no corner counts as the same one at either end.
- A course or distance that counts as agreeing with either call stands for it. So a plat's distance and area are given with the controlling course if the plat's own course is within tolerance of it.
- `unreached` and the explanation cite each corner's senior monument that some course or distance in the conflict isn't given with, other than the controlling call. They do so even where the calls also differ, and would conflict without it.

### Areas
- Where a monument, course or distance controls a line, its areas conflict only if two of one parcel differ, or if one isn't given with the controlling call. The explanation then names the senior area of each parcel whose areas differ there, senior first, but none for a parcel whose earliest areas are tied. On a tied line, or one with only areas, those of different parcels conflict even if they're equal.
- The conflict over a parcel's area cites an area once for each line that it's filed under, even if the line is between two other parcels. It names no senior area in a tie, isn't a gap, and changes nothing on any line. A neighbor's areas aren't compared across lines.

### The description
- It needs a single ring of three or more corners, and begins at the corner that sorts first. It changes no ruling, and having none isn't a gap. If no call on the parcel's lines names a corner, the print says nothing of it.
- A line can't be walked if its senior course or distance is missing or tied, or if its senior course gives no corners. A line that has only an area or a monument is still a line. Whether the lines form a ring is asked only once all of them can be walked.
- In a ring that crosses itself, loops that turn opposite ways count against each other, and the larger one decides which way is clockwise. A walk that encloses nothing has no clockwise, and may go either way.
- The perimeter and the misclosure are rounded to the nearest 0.01 foot, and a perimeter that's just halfway is rounded up. The acres are what the walk encloses once a straight line has closed it, to the nearest 0.001. The figures keep about 15 digits. The parcel's senior area is given beside them, unless its areas are tied.

### Searches and gaps
- Adjoiners are found from the calls, and their own other neighbors aren't searched.
- A parcel whose search lists nothing counts as missing, and a page that isn't the one that was asked for counts as unread.
- If the index gives one document two dates, orders or page counts, the first is used. Each other way that it's listed is one gap, however often that's repeated.
- A plat that both parcels list is heard for both sides of their line, and a monument that's filed under another line is heard for neither. A side that wasn't heard is no gap of its own if that parcel's search failed, or if a page of one of its documents is unread. A line that has the parcel on both sides has only one side to hear.
- A document is stray only once all of its pages were read. It names its parcel only by a side of a line, and not by an area. Only the searches that the lookup made count as listing it.
- One gap names all of the lines whose senior courses join the same two corners, either way round. No gap changes a ruling.

### What a site sends
- A `next` link in the index isn't followed, and isn't a gap. Fields of a site's own are ignored outside a call.
- A page with one call that can't be read, such as one with an unknown field or an unknown or null unit, counts as unread. None of its calls is used.
- A line break or a control character in the recorder's text prints as `?`, in a report or in any part of one. The fields keep the text as it was sent.
