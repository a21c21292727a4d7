# Notes

## Open questions about the spec
- **What does the operators' log look like?** The spec doesn't say. It's read as a CSV file, whose columns README.md gives.
- **How long is "persist", and how large is a step?** Three records on each side, and more than the archive's own scatter and drift allow. Both can be set on the command line.
- **When two satellites trade numbers for good, which one is ours?** The elements can't say. The one that the number followed for more records is kept, and the report names the rest.

## Rules that must always hold
1. Two lines are paired only when their satellite numbers match and both check digits are right.
2. A single stray record never counts as an orbit change.
3. Each change is dated as a window between two kept records, with no kept record inside it.
4. Kept records stay character for character, and come out in order of time.
5. No record vanishes: each is kept, or is listed with its place and the reason.
6. A change is never called planned unless the log has a maneuver that could have caused it.
7. The evidence is never overwritten.
