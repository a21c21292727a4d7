# Notes

## Open questions about the spec
- **Should the table of ordinary drift always leave out the mix-ups?** Cases that were accepted earlier have a table that counts them, so that first estimate stands wherever sifting without them keeps the same records and gives the same changes, to the summary's last digit. The table, the allowances and the columns of changes.csv that didn't change can then differ from those of our own records alone, the last by no more than the noise. To always use our own, the tables in those cases would have to change.

## Rules that must always hold
1. Two lines are paired only when their satellite numbers match and both check digits are right.
2. One bad record, wherever it falls and whatever is wrong with it, never gives a change to a satellite that only drifted.
3. Each change is dated as a window between two kept records, with no kept record inside it.
4. Kept records stay character for character, and come out in order of time.
5. No record vanishes: each is kept, or is listed with its place and the reason.
6. A change is never called planned unless the log has a maneuver that could have caused it.
7. The evidence is never overwritten.
8. A step beyond the ordinary drift that enough records show on both sides is reported, whatever burns come before or after it, and is dated between the two kept records around it.
9. The answer's warnings never alter which records are kept or which changes are found.
10. Changes that share a row of the log are never all planned if together they go beyond what their rows allow.
11. A planned rise or drop never excuses a turn of the plane beyond the allowance, plus 0.01° for each km that its rows plan.
12. Drag that both satellites share never gives a shift in decay, and nor does one burn or one bad record of either. The exception is faint drag with noisy records, where a week's loss is no larger than the noise, which can line up as a shift.
13. References never alter a satellite's kept records, its changes or their verdicts.
14. A shift is never planned unless a row plans it, in its window.
15. Without `--since`, no record is too early, and no change or row of the log is left out for its date.
16. A change that was over before `--since` is never the answer.
17. A neighbor's records that are set aside as mix-ups never make, hide or resize a change.

## Other rules that a user would notice
- Two-digit years mean 1957 to 2056. A day that isn't in its year makes the record damaged.
- An element line has 69 characters, and a tab or any other control character among them makes the pair damaged. Blanks and a carriage return may follow, and are kept.
- A line 1 pairs only with the next line that isn't blank. Blank lines and a byte-order mark are dropped, and a last line gets its line feed.
- A title is the line before a line 1, if it begins with `0 `, or has at most 24 characters and doesn't begin with `#`. It goes wherever its record goes.
- A pair with a malformed field is damaged even if its check digits are right. It's listed once, at its line 1.
- Satellite numbers may be in Alpha-5 form (`A0001` is 100001), and are printed as plain numbers.
- Records less than a minute apart are issues of one observation, and one of them is kept. If several fit, it's the latest.
- A step under 20 m of altitude, 0.003° of inclination, 0.00003 of eccentricity, 0.005° of node or 0.05° of position is never a change at the default tolerance.
- In a history with fewer than 15 hops of 6 hours, the scatter is taken to be larger than it looks, the more so the fewer there are. That can raise those least steps up to three times.
- Where rules 2 and 8 describe the same records, as when a bad record is just as low as a brief storm leaves the next ones, it's reported as a change.
- Up to about 15 records, rule 2 is favored over rule 8, so a small step may pass as drift. In longer histories, rule 8 is favored.
- A drop has to be larger than a rise to count, since drag may be five times its usual rate for two days, and double for longer.
- Where one record is all that shows a step, it's a stray, whatever the options. The next record shows the step too if it doesn't fit the old orbit, or if no gap comes before it and the records hold level on both sides of the step.
- For that rule, a gap is a wait of over 36 hours that's also more than twice the shortest wait among the three records on each side of the step.
- If two records disagree and either would fit the records on both sides, the one that's more like its nearest neighbor in time is kept.
- In a history of up to 50 records with fewer than four hops of 6 hours, the drift is also estimated without each record in turn. If the rest then fit with no step and no more scatter, that record is a stray.
- When two satellites trade numbers, once or many times, the one that the number followed for more records in all is ours, and the report names the rest.
- A run that a neighbor had both before and after, with no trade, is a mix-up however long it is.
- A neighbor's record that fits both sides of a step, as a docked payload's does, is no evidence of a mix-up.
- Strong thrust is one change, and the records during it are unsettled. Weaker thrust may be several.
- A rate is thrust if it's over ten times what it was both before and after, allowing for drag to double in 90 days, and is at least five least steps a day. So is any climb of over 20 m a day below 2,000 km.
- If `--persist` or more records at an end of the history are unconfirmed, the answer says that the orbit may have been changing then.
- Without the neighbor's records, a run is a mix-up only if the satellite is back within 30 days, and has more records than the run's satellite does. Other jumps are listed as changes, with a caution.
- The old orbit is back on schedule if under half of the step away from it is left, and the satellite is less than half as far ahead or behind as a real trip would have put it. A run with another burn inside it is never a mix-up just because the two at its ends showed late.
- A late burn accounts for a jump only in its own direction: ahead for a drop, and behind for a rise. A jump that a burn 24 hours before its window could make is never counted, even with a shorter `--lag`.
- If positions along the orbit don't follow from the mean motions, they're ignored, and the summary says so.
- A maneuver explains the changes whose windows it overlaps, or else the next change within the lag. It never explains a change that ended before it began, and a row with `decay` but no `altitude_km` explains none.
- A change is a rise or a drop by the sign of its altitude after drift, however small. One that's not as planned still counts in later sums.
- "First unexpected change" includes one that's not as planned.
- A reference that's named twice, however its number is spelled, is compared once. Its records are still a neighbor's, and are listed as `other-satellite`.
- `--lag` doesn't apply to shifts, and nor do rows that are marked as another satellite's, even a reference's.
- `decay` is in lower case. Blanks around it are ignored.
- A shift is disputed with or without a log, and a disputed one lists no rows.
- A skipped week's time doesn't count toward a shift's window, in the running losses or in the 3 days on each side, so a window beside a skipped week reaches across it.
- The line on too few weeks is the answer's very last, after any warnings.
- Records before `--since` are still evidence. They count toward the drift, `--persist` and whose orbit is ours, so the later records and changes are judged just as they are without it.
- Changes and shifts from before `--since` still use up their rows of the log, and those changes count in a campaign's sums. A row that explains such a change isn't listed as having no change seen, but one whose only shift was missed is.
- A row of the log that can't be read stops the run, and nothing is written.
- Each result file is replaced whole, but a run that fails or is killed midway can leave old ones beside new ones.
