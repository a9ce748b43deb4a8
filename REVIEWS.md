# Reviews

## 2027-01-07, at c35f6e4
One small bug, in the wording of an explanation. I found no wrong controlling call, lost call, panic or slow input.

### What I tried
All of it went through a program that imports the package as README.md says, and most of it through `SiteRecorder` and a local site.
- 1,200 lots of known shape, in mixed units and directions, each retraced at and just past its tolerances. The conflicts, the order of the steps and the three figures all matched a separate calculation.
- 1,200 small counties with ties, corners and lost pages, each with a tolerance and without. The tolerance only took conflicts away.
- About 60 odd replies: extreme amounts and dates, repeated keys, nulls, control characters, deep nesting, and parcel numbers with `/`, `+` or `%`. Also a site that's busy, slow, redirects or cuts its reply short. Each was read rightly, or gave a gap or a failure.
- 10,000 documents on one line, all tied or each with its own corner, which took about 4 seconds, and 990 adjoiners that are found one at a time.
- README.md's tests with the stand-in, the options at their extremes, and demo/own_recorder.stet.

### Bugs
**1. The explanation of a conflict over one parcel's area can name the other parcel's area as the senior one.** Look up A. Each deed has one page, is listed under its own parcel, and gives these calls on the line between A and B:

| Deed | Calls |
|-|-|
| A-1 (1948) | the monument "pin", and 10 acres in A |
| B-1 (1953) | "pin", and 20 acres in B |
| B-2 (1960) | "pin", and 19 acres in B |

- **Right answer:** the senior area is 20 acres in B, or else none is named. NOTES.md says that where a monument controls, two parcels' areas don't conflict, so all that's in dispute is 20 against 19 acres in B.
- **What it did:** the pin rightly controls, and all three areas are rightly listed. But `explanation()` and the print end with "The senior area is 10 acres in A." Nothing names B's senior area.
- It goes the other way too. With B-1 (1940) giving 20 acres in B, A-1 (1948) 10 acres in A and A-2 (1960) 9 acres in A, each with the pin, the line says "The senior area is 20 acres in B." Further down, the same report says that 10 acres in A "is the senior area".

### For the owner to decide
README.md or NOTES.md allows each of these, so none is a bug. I ran each, and the report was **complete**. Those that could hurt most come first.
1. **A senior deed that names no adjoiner is never compared.** A-1 (1948) gives an unshared line from corner 1 to 2 as 660 feet. B-1 (1953) and A-2 (1977) give the line between A and B, from 1 to 2 on the same course, as 600 feet. There are two lines, each with "No conflicts", and the junior deed controls the shared one. The only hint is that the lines form no ring. Should two lines that join the same corners be a gap?
2. **A senior monument in the deed of a parcel that touches only at a corner is missed.** C-1 (1900) has a stone at corner 2, on the line between B and C. A-1 (1948) and B-1 (1953) have an iron pin there, and B-1 files it under its line with C. C isn't searched, so the pin controls with "No conflicts". SPEC.md asks for every deed that touches the boundary. Should a parcel that's named at one of my corners be searched?
3. **A misspelled corner hides a conflict.** A stone at corner "2" and an iron pin at corner "2 " give "No conflicts", though the line's course doesn't run to "2 ". Should a monument that's at neither end of its line be a gap?
4. **A deed that gives one distance in two units gets no tolerance.** "660 feet" and "201.17 meters" in the senior deed are 0.007 foot apart. At 0.1 foot they still conflict, and the parcel has no description.
5. **An area that's filed with no adjoiner and no leg blocks the description.** It makes a line of its own, with no course or distance, beside three that close.
6. **Two junior distances can be twice the tolerance apart:** 659.9 and 660.1 feet beside a senior 660, at 0.1 foot. This is NOTES.md's open question.

You've already settled these, and they behave as you chose:
- A junior call controls with "No conflicts" if the senior deed has no calls transcribed, is behind the index's `next` link, or is a neighbor's that misspells my parcel when a later one spells it rightly.
- A distance with no unit is read as feet.
- A ring that crosses itself can enclose 0.000 acres with no warning, and a monument with no corner isn't in the description.
