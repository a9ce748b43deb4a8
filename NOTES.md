# Notes

## Open questions about the spec
- **Should a line with an unheard side still print "No conflicts."?** Here it does, as a line with a lost page does, and the warning at the top of the report names the line. It could say "No conflicts among the calls that were compared" instead.

## Rules that must always hold
1. A monument always outranks a course, a course outranks a distance, and area ranks below everything.
2. On a shared boundary, a junior deed's call never prevails over the senior deed's call of equal rank.
3. Every controlling call cites a document that was really fetched, and the page that the call is on.
4. No disagreement between the fetched documents goes unreported.
5. I'm never told that a result is complete when a page or a neighbor's records couldn't be read.
6. A complete report has heard both sides of every shared line, and has no document whose calls all miss its parcel.
7. No two differing areas of my parcel in the fetched pages go unreported.
8. An area never controls a line that has any other kind of call.

## Other rules
- Seniority is the order of recording: the date, and then the recorder's order within that day. A plat takes its place in that order as a deed does. Dates of signing and notice of an unrecorded deed aren't weighed, and a later deed doesn't inherit the date of its chain's first deed.
- A junior deed's monument beats a senior deed's course. The senior deed is protected only at equal rank.
- If the strongest calls on a line differ, and are in one document or were recorded together, the conflict is tied and no call controls. On a tied line, only calls of equal rank are compared.
- The package does no geometry, so the controlling call conflicts with a weaker one unless one document gives both.
- A line has one monument, and a call doesn't say which end it marks. Neighbors' deeds that run a line to its two ends conflict, and a deed that gives both ends ties the line.
- A site speaks the protocol in README.md, and a county with another gets a provider of its own. The index comes in one reply, so a `next` link isn't followed, and isn't a gap.
- A site may not add fields of its own to a call. Other fields of a reply are ignored.
- A unit that's left out is feet or acres.
- There's no tolerance: 200 feet and 200.01 feet conflict. Units are converted exactly, and a foot is 0.3048 meters.
- A course agrees with its reverse. Bearings are taken as written, with no correction for their basis.
- Two monuments agree if their descriptions differ only in capitals, or in the spaces around their words. "Ironpin" isn't "iron pin". Natural and artificial monuments have the same rank.
- Where a monument, course or distance controls a line, its areas conflict only if two of one parcel differ, or if one is given by no document together with the controlling call. The conflict then lists all of the line's areas. On a tied line, or one with only areas, those of different parcels conflict even if they're equal.
- The conflict over a parcel's area cites an area once for each line that it's filed under, even if the line is between two other parcels. A neighbor's areas aren't compared across lines.
- The index is trusted to list a parcel's whole chain of title. Adjoiners are found from the calls, and their own other neighbors aren't searched.
- Parcel numbers, document numbers and legs are compared exactly as they're spelled.
- A side that wasn't heard is no gap of its own if that parcel's search failed, or if a page of one of its documents is unread. A line that has the parcel on both sides has only one side to hear.
- A document names its parcel only by a side of a line, and not by an area. Only the searches that the lookup made count as listing it.
- A parcel whose search lists nothing counts as missing, and a page that isn't the one that was asked for counts as unread.
- If the index gives one document two dates, orders or page counts, the first is used. Each other way that it's listed is one gap, however often that's repeated, and no gap appears twice.
- A page with one call that can't be read, such as one with an unknown field or an unknown or null unit, counts as unread. None of its calls is used.
- A line break or a control character in the recorder's text prints as `?`, in a report or in any part of one. The fields keep the text as it was sent.
