# Notes

## Open questions about the spec
- **Which end of a line does a monument mark?** A call doesn't say. Neighbors' deeds that run a line in opposite directions, to its two ends, are reported as a conflict, and a deed that gives both ends ties the line. A call could name its end.
- **What makes a deed senior?** Here it's the order of recording: the date, and then the recorder's order within that day. A plat takes its place in that order as a deed does. Dates of signing and notice of an unrecorded deed aren't weighed, and a later deed in the senior chain doesn't inherit the date of the chain's first deed.
- **Does a junior deed's monument beat a senior deed's course?** Here it does, since monuments "always" outrank courses, and the spec protects the senior deed only at equal rank.
- **What controls in a dead heat?** If the strongest calls on a line differ, and are in one document or were recorded together, the priorities give no answer. The conflict is reported as tied, and no call controls.
- **When do calls of different ranks conflict?** The package does no geometry, so it can't tell whether 200 feet reaches the iron pin. It reports a conflict between the controlling call and a weaker one, unless one document gives both. On a tied line, only calls of equal rank are compared.
- **Which recorder's protocol?** The spec names none, so README.md defines one, and a county with another gets a provider of its own.
- **May a site add fields of its own to a call?** Here it may not, since a misspelled `unit` or `minutes` would silently change the call. The page counts as unread. Other fields of a reply are ignored. So if a site splits its index and adds a `next` link, only the first part is read, and the report is still complete.
- **May a site leave out a unit?** Here it may, and feet or acres are assumed, so 10 chains sent as a bare 10 is read as 10 feet. The page could count as unread instead.

## Rules that must always hold
1. A monument always outranks a course, a course outranks a distance, and area ranks below everything.
2. On a shared boundary, a junior deed's call never prevails over the senior deed's call of equal rank.
3. Every controlling call cites a document that was really fetched, and the page that the call is on.
4. No disagreement between the fetched documents goes unreported.
5. I'm never told that a result is complete when a page or a neighbor's records couldn't be read.
6. A complete report has heard both sides of every shared line, and has no document whose calls all miss its parcel.
7. No two differing areas of my parcel in the fetched pages go unreported.
8. An area never controls a line that has any other kind of call.

## Other rules
- There's no tolerance: 200 feet and 200.01 feet conflict. Units are converted exactly, and a foot is 0.3048 meters.
- A course agrees with its reverse. Bearings are taken as written, with no correction for their basis.
- Two monuments agree if their descriptions differ only in capitals, or in the spaces around their words. "Ironpin" isn't "iron pin". Natural and artificial monuments have the same rank.
- Where a monument, course or distance controls a line, its areas conflict only if two of one parcel differ, or if one is given by no document together with the controlling call. The conflict then lists all of the line's areas. On a tied line, or one with only areas, those of different parcels conflict even if they're equal.
- The conflict over a parcel's area cites an area once for each line that it's filed under, even if the line is between two other parcels. A neighbor's areas aren't compared across lines.
- The index is trusted to list a parcel's whole chain of title. Adjoiners are found from the calls, and their own other neighbors aren't searched.
- Parcel numbers, document numbers and legs are compared exactly as they're spelled.
- A side that wasn't heard is no gap of its own if that parcel's search failed, or if a page of one of its documents is unread. A line that has the parcel on both sides has only one side to hear.
- A document names its parcel only by a side of a line, and not by an area. Only the searches that the lookup made count as listing it.
- A parcel whose search lists nothing counts as missing, and a page that isn't the one that was asked for counts as unread.
- If the index gives one document two dates, orders or page counts, the first is used. Each other way that it's listed is one gap, however often that's repeated, and no gap appears twice.
- A page with one call that can't be read, such as one with an unknown field or an unknown or null unit, counts as unread. None of its calls is used.
- A line break or a control character in the recorder's text prints as `?`, in a report or in any part of one. The fields keep the text as it was sent.
