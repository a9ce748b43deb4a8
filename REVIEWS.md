# Reviews

## 2027-01-07, at c35f6e4
One small bug, in the wording of an explanation. I found no wrong controlling call, lost call, panic or slow input.

### What I tried
All of it went through a program that imports the package as README.md says, and most of it through `SiteRecorder` and a local site.
- 1,200 lots of known shape, in mixed units and directions, each retraced at and just past its tolerances. The conflicts, the order of the steps and the three figures all matched a separate calculation.
- 1,200 small counties with ties, corners and lost pages, each with a tolerance and without. The tolerance only took conflicts away.
- About 60 odd replies: extreme amounts and dates, repeated keys, nulls, control characters, deep nesting, and parcel numbers with `/`, `+` or `%`. Also a site that's busy, slow, redirects or cuts its reply short. Each was read rightly, or gave a gap or a failure.
- 10,000 documents on one line, all tied or each with its own corner, which took about 4 seconds, and 990 adjoiners that are found one at a time.
- README.md's tests with the stand-in, the options at their extremes, and demo/own_recorder.stet.

### Bugs
**1. The explanation of a conflict over one parcel's area can name the other parcel's area as the senior one.** Look up A. Each deed has one page, is listed under its own parcel, and gives these calls on the line between A and B:

| Deed | Calls |
|-|-|
| A-1 (1948) | the monument "pin", and 10 acres in A |
| B-1 (1953) | "pin", and 20 acres in B |
| B-2 (1960) | "pin", and 19 acres in B |

- **Right answer:** the senior area is 20 acres in B, or else none is named. NOTES.md says that where a monument controls, two parcels' areas don't conflict, so all that's in dispute is 20 against 19 acres in B.
- **What it did:** the pin rightly controls, and all three areas are rightly listed. But `explanation()` and the print end with "The senior area is 10 acres in A." Nothing names B's senior area.
- It goes the other way too. With B-1 (1940) giving 20 acres in B, A-1 (1948) 10 acres in A and A-2 (1960) 9 acres in A, each with the pin, the line says "The senior area is 20 acres in B." Further down, the same report says that 10 acres in A "is the senior area".

### For the owner to decide
README.md or NOTES.md allows each of these, so none is a bug. I ran each, and the report was **complete**. Those that could hurt most come first.
1. **A senior deed that names no adjoiner is never compared.** A-1 (1948) gives an unshared line from corner 1 to 2 as 660 feet. B-1 (1953) and A-2 (1977) give the line between A and B, from 1 to 2 on the same course, as 600 feet. There are two lines, each with "No conflicts", and the junior deed controls the shared one. The only hint is that the lines form no ring. Should two lines that join the same corners be a gap?
2. **A senior monument in the deed of a parcel that touches only at a corner is missed.** C-1 (1900) has a stone at corner 2, on the line between B and C. A-1 (1948) and B-1 (1953) have an iron pin there, and B-1 files it under its line with C. C isn't searched, so the pin controls with "No conflicts". SPEC.md asks for every deed that touches the boundary. Should a parcel that's named at one of my corners be searched?
3. **A misspelled corner hides a conflict.** A stone at corner "2" and an iron pin at corner "2 " give "No conflicts", though the line's course doesn't run to "2 ". Should a monument that's at neither end of its line be a gap?
4. **A deed that gives one distance in two units gets no tolerance.** "660 feet" and "201.17 meters" in the senior deed are 0.007 foot apart. At 0.1 foot they still conflict, and the parcel has no description.
5. **An area that's filed with no adjoiner and no leg blocks the description.** It makes a line of its own, with no course or distance, beside three that close.
6. **Two junior distances can be twice the tolerance apart:** 659.9 and 660.1 feet beside a senior 660, at 0.1 foot. This is NOTES.md's open question.

You've already settled these, and they behave as you chose:
- A junior call controls with "No conflicts" if the senior deed has no calls transcribed, is behind the index's `next` link, or is a neighbor's that misspells my parcel when a later one spells it rightly.
- A distance with no unit is read as feet.
- A ring that crosses itself can enclose 0.000 acres with no warning, and a monument with no corner isn't in the description.

## 2027-01-07, second review, at bf1d1af
I found no new bug. The code hasn't changed since the review above, so its bug and its six questions still stand.

### What I tried
I looked where that review didn't, through a separate project that adds the package as README.md says, and can be released.
- **Real waits on a local site:** searches of 15 to 130 seconds, `Retry-After` of up to an hour, a reply that trickles, three pages that hang among good ones, 300 requests at once, and the caller's own deadline. Each ended in the right report, gap or failure, on time.
- **The same records, arranged differently:** 1,500 small counties, with the index, pages and calls shuffled and each line's sides swapped. The rulings were the same, and both neighbors got the same ones on their shared line. Each "recorded first" and "The senior … is" in the print named one of the earliest calls in its conflict.
- **Lookups that share a grant:** all 49 lots of one plat at once, which gave the same reports as one at a time.
- **Size:** a plat of 680,000 calls on about 9,000 pages took 2 seconds. A page over 16 MiB is a gap. 2,000 lines that each put a monument at one corner took 7 seconds and printed 225 MB, but no real lot is like that.
- **Text:** about 30 parcel and document numbers such as `#4`, `..` and `a&number=2`, amounts with a seventh decimal place or an exponent, and replies that are doubled, in another encoding or a sign-in page. None was misread.
- **The stand-in:** recording a deed twice, losing a page and restoring it, a search a millisecond either side of the limit, 20 lookups at once, injected failures, and a county of 20,000 lots. A provider that names new adjoiners without end is stopped by `max_pages`.

### For the owner to decide
README.md or NOTES.md allows each of these, so none is a bug. I ran each by looking up A. Those that could hurt most come first, and the reports in 1 to 5 were **complete**.
1. **A junior monument at a line's far end gives "No conflicts".** A-1 (1948) gives a pin at corner 1, N 10° E from 1 to 2, and 660 feet. B-1 (1953) gives only a stone at corner 2. The stone holds over that course and distance, and no document shows that they reach it, but only the pin is weighed against them. Without the pin, the stone controls and both are in conflict. Should a course or distance need a document that gives it with the senior monument at each end?
2. **A junior deed's wrong corner can hand my line to a monument that isn't on it.** A-1 (1948) gives an iron pin at corner 2, N 10° E from 1 to 2, and 660 feet. B-1 (1953) miscopies the course as from 1 to 7. B-0 (1900) has a stone at corner 7, on B's line with C. The controlling call is "to stone at corner 7", over A-1's course and distance, and the pin isn't printed in the line's rulings. Should a line's corners come only from its senior course, when that gives them?
3. **Nothing catches a misspelled leg on an unshared line.** A-1 (1948) gives "road" as 660 feet, and A-2 (1977) gives "Road" as 600. They're two lines, each with "No conflicts". An unshared line has no sides to hear, so it can't be a gap as a shared one can. Should two legs that differ only in capitals or spaces be a gap?
4. **A misspelled parcel in an area makes the junior area the senior one.** A-1 (1948) gives 10 acres in "a", and A-2 (1977) gives 9 acres in "A", with the same other calls, one of them a monument. There's no conflict, and the description ends "beside the senior area of 9 acres in A". Should an area of a parcel that's on neither side of its line be a gap?
5. **The senior lot can lose a distance to the junior lot.** A-1 (1948) gives only a course. B-1 (1953) gives that course and 600 feet, and A-2 (1977), in A's chain, gives it and 660 feet. The conflict is reported, and ends "The senior distance is 600 feet", though A was conveyed first. A later deed doesn't inherit its chain's date, but only NOTES.md says so.
6. **One bad index entry loses all of the good ones.** A mortgage in A's index fails the lookup. A deed dated just "1890" in B's index leaves all of B unsearched. A page count of 19530 in B's index fails the lookup, and the message doesn't name the document. None is silent, but a surveyor can't mend the county's index. Should such an entry be a gap of its own?

### Smaller things
- A provider of your own has no plain way to read an amount such as "659.94". `Amount.read` doesn't compile, and neither does `Amount.of` on a `Feet`, as README.md shows for tolerances. `json.decode<Amount>(text)` works.
- If the index lists a deed once for each pair of parties, only the first pair is printed.
- A plat that gives a shared line from each lot's side, on one page, has the same call and citation printed twice in a conflict. README.md's "no line, call, document or gap is listed twice" can be read as ruling that out.
