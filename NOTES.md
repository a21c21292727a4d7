# Notes

## Rules that must always hold
1. Two lines are paired only when their satellite numbers match and both check digits are right.
2. No record vanishes. Each is kept, character for character and in order of time, or is listed with its place and the reason.
3. The evidence is never overwritten.
4. One bad record, wherever it falls and whatever is wrong with it, never gives a change to a satellite that only drifted.
5. A step beyond the ordinary drift that enough records show on both sides is reported, whatever burns come before or after it.
6. Each change is dated as a window between the two kept records around it, with no kept record inside.
7. A neighbor's records that are set aside as mix-ups never make, hide or resize a change.
8. Nothing is called planned unless the log has a row for it: one that could have caused the change, or that plans the shift in its window.
9. A row never excuses more than it allows. Changes that share one are never all planned if together they go beyond their rows, and a planned rise or drop never excuses a turn of the plane beyond the allowance, plus 0.01° for each km that its rows plan.
10. Drag that both satellites share never gives a shift in decay, and nor does one burn or one bad record of either. The exception is faint drag with noisy records, where a week's loss is no larger than the noise.
11. Neither references nor the answer's warnings ever alter a satellite's kept records, its changes or their verdicts.
12. Only `--since` leaves a record, a change or a row of the log out for its date, and a change that was over before it is never the answer.

## Other rules that a user would notice
### Records
- Two-digit years mean 1957 to 2056. Satellite numbers may be in Alpha-5 form (`A0001` is 100001), and are printed as plain numbers.
- A pair with a malformed field, such as a day that isn't in its year, is damaged even if its check digits are right. It's listed once, at its line 1.
- An element line has 69 characters. Blanks and a carriage return may follow, and are kept.
- A line 1 pairs only with the next line that isn't blank. Blank lines and a byte-order mark are dropped, and a last line gets its line feed.
- A title is the line before a line 1, if it begins with `0 `, or has at most 24 characters and doesn't begin with `#`. It goes wherever its record goes.
- Records less than a minute apart are issues of one observation, and one of them is kept. If several fit, it's the latest.

### Drift and changes
- A step under 20 m of altitude, 0.003° of inclination, 0.00003 of eccentricity, 0.005° of node or 0.05° of position is never a change at the default tolerance. With fewer than 15 hops of 6 hours, the scatter is taken to be larger than it looks, which can raise those least steps up to three times.
- A drop has to be larger than a rise to count, since drag may be five times its usual rate for two days, and double for longer.
- Across a wait of over four times the usual one, the drift is checked against its mean over the records around, with room for noise.
- Where rules 4 and 5 describe the same records, a change is reported. But up to about 15 records, rule 4 is favored.
- One record isn't all that shows a step if the next doesn't fit the old orbit either, or if no gap comes before the next and the records hold level on both sides. A gap here is a wait of over 36 hours that's also more than twice the shortest among the three records on each side of the step.
- If two records disagree and either would fit the records on both sides, the one that's more like its nearest neighbor in time is kept.
- In a history of up to 50 records with fewer than four hops of 6 hours, the drift is also estimated without each record in turn. If the rest then fit with no step and no more scatter, that record is a stray.
- A rate is thrust if it's over ten times what it was both before and after, allowing for drag to double in 90 days, and is at least five least steps a day. So is any climb of over 20 m a day below 2,000 km. The records during strong thrust are unsettled, and weaker thrust may be several changes.
- If positions along the orbit don't follow from the mean motions, they're ignored, and the summary says so.

### Mix-ups
- The first estimate of the drift, which counts the mix-ups, stands wherever sifting without them keeps the same records and gives the same changes, to the summary's last digit. The table of drift, the allowances and the columns of changes.csv that didn't change can then differ from those of our own records alone, the last by no more than the noise.
- When two satellites trade numbers, once or many times, it's their records in all that decide which is ours. With no trade, a run that a neighbor had both before and after is a mix-up however long it is.
- A neighbor's record that fits both sides of a step, as a docked payload's does, is no evidence of a mix-up.
- Without the neighbor's records, a run is a mix-up only if the satellite is back within 30 days, and has more records than the run's satellite does. Other jumps are listed as changes, with a caution.
- The old orbit is back on schedule if under half of the step away from it is left, and the satellite is less than half as far ahead or behind as a real trip would have put it. Short of that, `--persist` level records between two burns aren't skipped. A run with another burn inside it is never a mix-up just because the two at its ends showed late.
- A late burn accounts for a jump only in its own direction: ahead for a drop, and behind for a rise. A jump that a burn 24 hours before its window could make is never counted, even with a shorter `--lag`.

### The log and decay
- A change is a rise or a drop by the sign of its altitude after drift, however small. One that's not as planned still counts in later sums, and one that a row with no size excuses counts in none. Turns aren't added up.
- Changes from before `--since` count in a campaign's sums, and earlier shifts use up their rows, so the return from a planned spell is planned even if its start is missed. A row that explains an earlier change isn't listed as having no change seen, but one whose only shift was missed is.
- `decay` is in lower case, and blanks around it are ignored. `--lag` doesn't apply to shifts.
- A reference that's named twice, however its number is spelled, is compared once. Its records are still a neighbor's, and are listed as `other-satellite`.
- A shift is disputed with or without a log, and a disputed one lists no rows.
- A skipped week's time doesn't count toward a shift's window, in the running losses or in the 3 days on each side.

### The results
- If `--persist` or more records at an end of the history are unconfirmed, the answer says that the orbit may have been changing then.
- A row of the log that can't be read stops the run, and nothing is written.
- Each result file is replaced whole, but a run that fails or is killed midway can leave old ones beside new ones.
