# Notes

## Rules that must always hold
The claims of `look_up`, in lookup.stet, refer to these by name.

1. **Rank.** A monument always outranks a course, a course outranks a distance, and area ranks below everything, so an area never controls a line that has any other kind of call.
2. **Seniority.** On a shared boundary, a junior deed's call never prevails over the senior deed's call of equal rank. Nor does a junior monument control one of my corners over a senior one.
3. **Citations.** Every controlling call, and every call in a description, cites a document that was really fetched, and the page that the call is on.
4. **Conflicts.** No disagreement between the fetched documents goes unreported. That includes two differing areas of my parcel, and two differing monuments at one of my corners. Two courses or distances on a line that differ count as agreeing only if they're within my tolerance of each other and of the line's senior one.
5. **Completeness.** I'm never told that a report is complete when a page or a neighbor's records couldn't be read, a side of a shared line wasn't heard, a document's calls all miss its parcel, or the senior courses of two lines join the same corners.
6. **Corners.** A junior document never changes the corners that my line's senior course gives.
7. **Description.** A description walks every line of my parcel once, on its senior course and distance.
8. **Tolerance.** A tolerance never changes what controls a line, a tie, the description or the gaps. With both tolerances at zero, calls agree only if they're exactly the same, and the print says nothing of tolerance.

## Other rules
- Seniority is the order of recording: the date, and then the recorder's order within that day. A plat takes its place in that order as a deed does. Dates of signing and notice of an unrecorded deed aren't weighed, and a later deed doesn't inherit the date of its chain's first deed.
- A junior deed's monument beats a senior deed's course. The senior deed is protected only at equal rank.
- If two of the strongest calls on a line conflict, and are in one document or were recorded together, the line is tied and no call controls it. On a tied line, only calls of equal rank are compared. A conflict at a corner is ruled by itself, so it can be settled on a tied line, or tied on a settled one.
- No ruling uses geometry, so the controlling call conflicts with a weaker one unless one document gives both. A monument at one of the line's corners counts for that whatever line it's filed under, but a stone at one corner isn't the stone at another.
- An explanation cites a corner's senior monument if any course or distance in the conflict isn't given with it, even where the calls also differ and would conflict without it. A monument with no corner counts as giving the same one at either end.
- If a line's senior course gives no corners, or it has none because its courses are tied, its corners are all that its own calls name, even those of a junior course that's overruled. A monument at one of a line's corners is cited once for each line that it's filed under.
- A monument that's filed under a line stays on it, and can control it, even if it's at neither of the line's corners. If two of those differ at one corner, the conflict lists only the line's own. If that's a corner of another of my lines, the conflict takes the corner's ruling, which may cite an older monument that's filed elsewhere.
- Monuments at different corners never conflict. If one with no corner differs from any other on its line, the conflict names no corner, lists all of the line's monuments, and comes after those at its corners.
- Of equally senior calls that don't conflict, one that gives corners controls before one that doesn't, and then the monument whose corner sorts first. A line's senior course is chosen in the same way.
- Corner names are sorted by their bytes, so "10" comes before "2", and "Z" before "a".
- A line can keep the parcel from being described both by its course and by its distance, and both reasons are given. Whether the lines form a ring is asked only once all of them can be walked. A line that has only an area or a monument is still a line, and can't be walked.
- A ring that crosses itself is described, with no warning. Loops that turn opposite ways count against each other, so its area is their difference, and the larger one decides which way is clockwise.
- A monument with no corner doesn't show in the description, even if it controls its line. Each step still ends at the senior monument of its corner.
- A description's figures are rounded to the nearest, and a perimeter that's just halfway is rounded up. If the parcel's areas are tied, none is given beside them. A walk that encloses nothing has no clockwise, and may go either way.
- A site speaks the protocol in README.md, and a county with another gets a provider of its own. The index comes in one reply, so a `next` link isn't followed, and isn't a gap.
- A site may not add fields of its own to a call. Other fields of a reply are ignored.
- A unit that's left out is feet or acres.
- Unless a tolerance is set, 200 feet and 200.01 feet conflict. Units are converted exactly, and a foot is 0.3048 meters.
- A tolerance applies to a line that has a senior course or distance, whatever controls it, and even if stronger calls leave it tied. If the earliest courses differ at all and neither is senior, there's no senior course, and the line's courses get no tolerance. The same goes for distances.
- In asking whether one document gives both a weaker call and the controlling one, a call that's within tolerance of the senior one stands for it. So a plat's nearly equal course vouches for its distance and its area.
- A course agrees with its reverse, unless both give corners. Then they have to join the same two, and have one bearing when run from the same one. A tolerance loosens only the bearing. Bearings are taken as written, with no correction for their basis.
- Two monuments agree if their descriptions differ only in capitals, or in the spaces around their words, and they aren't at different corners. "Ironpin" isn't "iron pin". Natural and artificial monuments have the same rank.
- Where a monument, course or distance controls a line, its areas conflict only if two of one parcel differ, or if one is given by no document together with the controlling call. The conflict then lists all of the line's areas. On a tied line, or one with only areas, those of different parcels conflict even if they're equal.
- The conflict over a parcel's area cites an area once for each line that it's filed under, even if the line is between two other parcels. A neighbor's areas aren't compared across lines.
- The index is trusted to list a parcel's whole chain of title. Adjoiners are found from the calls, and their own other neighbors aren't searched.
- Parcel numbers, document numbers and legs are compared exactly as they're spelled.
- A monument that's filed under another line doesn't count as hearing a side. A side that wasn't heard is no gap of its own if that parcel's search failed, or if a page of one of its documents is unread. A line that has the parcel on both sides has only one side to hear.
- A document names its parcel only by a side of a line, and not by an area. Only the searches that the lookup made count as listing it.
- A parcel whose search lists nothing counts as missing, and a page that isn't the one that was asked for counts as unread.
- If the index gives one document two dates, orders or page counts, the first is used. Each other way that it's listed is one gap, however often that's repeated, and no gap appears twice.
- A page with one call that can't be read, such as one with an unknown field or an unknown or null unit, counts as unread. None of its calls is used.
- A line break or a control character in the recorder's text prints as `?`, in a report or in any part of one. The fields keep the text as it was sent.
