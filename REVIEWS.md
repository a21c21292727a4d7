# Reviews

## 2027-01-09, of f946c26
I ran the built program on simulated records only. Three bugs, worst first. The script at the end
writes their inputs.

### Bugs
1. **A campaign of frequent burns hides large steps, even outside it, with no warning.**
   - Input: `1a.tle -m 1.csv -o out`. It has 150 daily records with no noise, a logged rise of 1 km
     every third day for 90 days, and then an unlogged drop of 2 km, 18 days after the last rise.
   - Right: `First unexpected change: 2018-05-16 00:00:00 to 2018-05-17 00:00:00, altitude -2.000 km`,
     by rule 8. Fourteen records follow it, and that's the answer without the campaign (`1b.tle`).
   - Got: `No unexpected change: each one matches the log.` The drop is in no result, though the
     summary says that 0.120 km is allowed between records.
   - Likewise `1c.tle -o out` has sixty drops of 1 km, three records apart, between two quiet months.
     It gets `No lasting change was found.`
2. **A satellite that only drifted gets a change across a gap, in a long history.**
   - Input: `2.tle -o out`. It has 405 records, four a day, and a gap of 30 days before the last four.
     Every inclination is within 0.0006° of 90°.
   - Right: no change. No two records differ by even the least step that NOTES.md gives, 0.003°.
   - Got: `First change: 2018-04-11 00:00:00 to 2018-05-11 00:00:00, inclination -0.0369 deg`, with no
     caution that it may be false.
   - It isn't rare. With the noise of test/sky.stet, that tracking gave a false change in 26 of 200
     histories. With a gap of 90 days and 100 records after it, 16 of 200 did.
3. **A mix-up while the neighbor passes is reported as two changes.**
   - Input: `3.tle -s 43111 -o out`. Neither satellite maneuvers. 43112 is 1 km higher, has all its own
     records in the archive, and passes ours on 2018-02-01. Five records around then have its orbit
     under our number.
   - Right: no change, and five `mix-up` records. NOTES.md says "A run that a neighbor had both before
     and after, with no trade, is a mix-up however long it is", and our orbit is back on schedule.
   - Got: the five are in cleaned.tle, between changes of +1.000 km and -1.000 km. The first has a
     caution, but the answer gives the second as `First that's in no such doubt`.

### For the owner to decide
README.md or NOTES.md allows each of these, but they could hurt a user. I saw them all.
- **`--since` can silence the warning of a fall that began after TIME.** A satellite falls 0.7 km a day
  for its last ten days. Without the option, the answer warns of it. With TIME five days before the
  fall, it's just `No lasting change was found.`
- **`--since` can turn a disputed shift into the answer.** One reference tumbles five weeks after TIME,
  and the other has no records for most of those weeks. Without the option the shift is `disputed`,
  and with it, it's our `First unexpected shift in decay`.
- **A drop one record before a gap is lost, and needn't be small.** With drag of 0.08 km a day and a gap
  of 30 days, a drop of 3 km gives one stray and `No lasting change was found.`
- **A mix-up that starts in a gap can be a change with no caution.** Without the neighbor's records, six
  of them after a gap of 18 days gave a drop of 9 km. Only the return had a caution.
- **A row with no size excuses anything.** A row with a date and the note "Camera test" makes a drop of
  20 km `planned`.
- **Rows that overlap in a chain stretch the plan.** Four rows of 1 km excuse five rises of 1.4 km.
- **Piped evidence can be overwritten.** `cat out/cleaned.tle | tmp/main /dev/stdin -o out` replaces
  that file, and exits with 0.

### Tried, with nothing else found
- 4,000 histories with known burns, bad records, mix-ups and gaps, each with and without `--since`.
  The option never altered a later change. Of the wrong answers, I read about a dozen, and they were
  like those above or the limits in README.md. 20,000 wild histories with mixed options gave no panic.
- Odd times and options. Logs with a byte-order mark, ragged rows, bad quotes and repeated rows.
- Evidence reached through links, `..` and redirection, a file cut short, the same file twice, and
  sifting cleaned.tle again.
- Geostationary, Molniya and equatorial orbits, and reentries.
- Twenty years with 2,400 burns (under 1 s), and 300 neighbors with 30 references (3 s).

### The inputs
```python
def records(days, km=lambda d: 0, tilt=lambda d: 0, number=43111, u=0):
    found, last = [], 0  # A polar orbit at 500 km that loses 0.02 km a day, from 2018-01-01.
    for d in days:
        n = 8681663.653 / (6878.135 - 0.02 * d + km(d)) ** 1.5
        u, last = (u + (n - 0.0106) * 360 * (d - last)) % 360, d
        lines = [f'1 {number}U 18004A   18{d + 1:012.8f}  .00000000  00000-0  00000-0 0  999',
                 f'2 {number} {90 + tilt(d):8.4f}  80.0000 0012000   0.0000 {u:8.4f} {n:11.8f}    1']
        found.append(''.join(f"{l}{sum(int(c) if c.isdigit() else c == '-' for c in l) % 10}\n" for l in lines))
    return found

def save(name, texts): open(name, 'w').write(''.join(texts))

save('1.csv', 'start,end,altitude_km\n2018-01-31,2018-04-29,30\n')
save('1a.tle', records(range(150), km=lambda d: min(max(d - 28, 0) // 3, 30) - 2 * (d > 135)))
save('1b.tle', records(range(150), km=lambda d: -2 * (d > 135)))
save('1c.tle', records(range(240), km=lambda d: -min(max(d - 28, 0) // 3, 60)))

noise = {99.5: -0.0003, 100: 0.0003, 130: -0.0006, 130.25: -0.0003, 130.75: 0.0003}
save('2.tle', records([i / 4 for i in [*range(401), *range(520, 524)]], tilt=lambda d: noise.get(d, 0)))

days = [i / 2 for i in range(120)]
ours = records(days)
ours[60:65] = records(days, km=lambda d: 1, u=37)[60:65]
save('3.tle', ours + records(days, km=lambda d: 1, u=37, number=43112))
```
