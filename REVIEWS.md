# Reviews

## 2027-01-09, of f946c26
I ran the built program on simulated records only. Three bugs, worst first. The script at the end
writes their inputs.

### Bugs
1. **A campaign of frequent burns hides large steps, even outside it, with no warning.**
   - Input: `1a.tle -m 1.csv -o out`. It has 150 daily records with no noise, a logged rise of 1 km
     every third day for 90 days, and then an unlogged drop of 2 km, 18 days after the last rise.
   - Right: `First unexpected change: 2018-05-16 00:00:00 to 2018-05-17 00:00:00, altitude -2.000 km`,
     by rule 8. Fourteen records follow it, and that's the answer without the campaign (`1b.tle`).
   - Got: `No unexpected change: each one matches the log.` The drop is in no result, though the
     summary says that 0.120 km is allowed between records.
   - Likewise `1c.tle -o out` has sixty drops of 1 km, three records apart, between two quiet months.
     It gets `No lasting change was found.`
2. **A satellite that only drifted gets a change across a gap, in a long history.**
   - Input: `2.tle -o out`. It has 405 records, four a day, and a gap of 30 days before the last four.
     Every inclination is within 0.0006° of 90°.
   - Right: no change. No two records differ by even the least step that NOTES.md gives, 0.003°.
   - Got: `First change: 2018-04-11 00:00:00 to 2018-05-11 00:00:00, inclination -0.0369 deg`, with no
     caution that it may be false.
   - It isn't rare. With the noise of test/sky.stet, that tracking gave a false change in 26 of 200
     histories. With a gap of 90 days and 100 records after it, 16 of 200 did.
3. **A mix-up while the neighbor passes is reported as two changes.**
   - Input: `3.tle -s 43111 -o out`. Neither satellite maneuvers. 43112 is 1 km higher, has all its own
     records in the archive, and passes ours on 2018-02-01. Five records around then have its orbit
     under our number.
   - Right: no change, and five `mix-up` records. NOTES.md says "A run that a neighbor had both before
     and after, with no trade, is a mix-up however long it is", and our orbit is back on schedule.
   - Got: the five are in cleaned.tle, between changes of +1.000 km and -1.000 km. The first has a
     caution, but the answer gives the second as `First that's in no such doubt`.

### For the owner to decide
README.md or NOTES.md allows each of these, but they could hurt a user. I saw them all.
- **`--since` can silence the warning of a fall that began after TIME.** A satellite falls 0.7 km a day
  for its last ten days. Without the option, the answer warns of it. With TIME five days before the
  fall, it's just `No lasting change was found.`
- **`--since` can turn a disputed shift into the answer.** One reference tumbles five weeks after TIME,
  and the other has no records for most of those weeks. Without the option the shift is `disputed`,
  and with it, it's our `First unexpected shift in decay`.
- **A drop one record before a gap is lost, and needn't be small.** With drag of 0.08 km a day and a gap
  of 30 days, a drop of 3 km gives one stray and `No lasting change was found.`
- **A mix-up that starts in a gap can be a change with no caution.** Without the neighbor's records, six
  of them after a gap of 18 days gave a drop of 9 km. Only the return had a caution.
- **A row with no size excuses anything.** A row with a date and the note "Camera test" makes a drop of
  20 km `planned`.
- **Rows that overlap in a chain stretch the plan.** Four rows of 1 km excuse five rises of 1.4 km.
- **Piped evidence can be overwritten.** `cat out/cleaned.tle | tmp/main /dev/stdin -o out` replaces
  that file, and exits with 0.

### Tried, with nothing else found
- 4,000 histories with known burns, bad records, mix-ups and gaps, each with and without `--since`.
  The option never altered a later change. Of the wrong answers, I read about a dozen, and they were
  like those above or the limits in README.md. 20,000 wild histories with mixed options gave no panic.
- Odd times and options. Logs with a byte-order mark, ragged rows, bad quotes and repeated rows.
- Evidence reached through links, `..` and redirection, a file cut short, the same file twice, and
  sifting cleaned.tle again.
- Geostationary, Molniya and equatorial orbits, and reentries.
- Twenty years with 2,400 burns (under 1 s), and 300 neighbors with 30 references (3 s).

### The inputs
```python
def records(days, km=lambda d: 0, tilt=lambda d: 0, number=43111, u=0):
    found, last = [], 0  # A polar orbit at 500 km that loses 0.02 km a day, from 2018-01-01.
    for d in days:
        n = 8681663.653 / (6878.135 - 0.02 * d + km(d)) ** 1.5
        u, last = (u + (n - 0.0106) * 360 * (d - last)) % 360, d
        lines = [f'1 {number}U 18004A   18{d + 1:012.8f}  .00000000  00000-0  00000-0 0  999',
                 f'2 {number} {90 + tilt(d):8.4f}  80.0000 0012000   0.0000 {u:8.4f} {n:11.8f}    1']
        found.append(''.join(f"{l}{sum(int(c) if c.isdigit() else c == '-' for c in l) % 10}\n" for l in lines))
    return found

def save(name, texts): open(name, 'w').write(''.join(texts))

save('1.csv', 'start,end,altitude_km\n2018-01-31,2018-04-29,30\n')
save('1a.tle', records(range(150), km=lambda d: min(max(d - 28, 0) // 3, 30) - 2 * (d > 135)))
save('1b.tle', records(range(150), km=lambda d: -2 * (d > 135)))
save('1c.tle', records(range(240), km=lambda d: -min(max(d - 28, 0) // 3, 60)))

noise = {99.5: -0.0003, 100: 0.0003, 130: -0.0006, 130.25: -0.0003, 130.75: 0.0003}
save('2.tle', records([i / 4 for i in [*range(401), *range(520, 524)]], tilt=lambda d: noise.get(d, 0)))

days = [i / 2 for i in range(120)]
ours = records(days)
ours[60:65] = records(days, km=lambda d: 1, u=37)[60:65]
save('3.tle', ours + records(days, km=lambda d: 1, u=37, number=43112))
```

## 2027-01-09, of 57c6e76
A second review, of what the first didn't try. I ran the built program on simulated records only.
Five more bugs, worst first. The script at the end writes their inputs.

### Bugs
1. **Burns that show two days late can hide an unexpected drop, even with `--lag 72h`.**
   - Input: `4a.tle -m 4.csv --lag 72h -o out`. It has 120 daily records with no noise, an unlogged drop
     of 2 km on 2018-02-10, and a logged rise of 10 km 15 days later. After each burn, two more records
     stay on the old orbit. There's no neighbor.
   - Right: the drop is the first unexpected change, by rule 8, as it is when the burns show at once
     (`4b.tle`). Fifteen records show it, and `--lag` is "how late a maneuver may show in the records".
   - Got: `No unexpected change: each one matches the log.` The 15 are set aside as `mix-up`, and there's
     one `planned` change of +8.000 km, with no caution.
   - With noise, a drop of 0.5 to 2 km, and a logged rise of 4 to 8 km 6 to 25 days later, 108 of 200
     histories got that all-clear. With burns 36 hours late, 75 did, and with 22 hours, none.
2. **A mix-up with a neighbor that decays faster gives a false rise, or hides a real drop.**
   - Input: `5a.tle -s 43111 -o out`. Neither satellite maneuvers. 43112 decays four times as fast, and
     has all its own records in the archive. For 20 days, its orbit is under our number too.
   - Right: no change. That's the answer for our own records alone (`5a-own.tle`), which are just the
     ones that the program keeps.
   - Got: `First change: 2018-02-19 12:00:00 to 2018-03-12 00:00:00, altitude +0.615 km`, with no caution.
   - In `5b.tle`, ours drops 2 km during the mix-up, and the answer is `No lasting change was found.`
     With our own records alone (`5b-own.tle`), the drop is found.
   - With noise and a mix-up of 10 to 28 days, three times the drag gave a false change in 30 of 200
     histories, and five times in 128. They hid the drop in 18 and 112. Twice the drag did neither.
3. **A drop that's partly made good three records later is taken for a mix-up.**
   - Input: `6.tle -m 6.csv -o out`. It has 120 daily records with no noise, and drag of 0.08 km a day.
     An unlogged drop of 1.5 km is followed, three days later, by a logged rise of 0.8 km.
   - Right: `First unexpected change: 2018-02-20 00:00:00 to 2018-02-21 00:00:00, altitude -1.500 km`,
     by rule 8. Three records show it, which is `--persist`, and it's the answer with `--persist 2`.
     The old orbit never comes back, and the position never jumps.
   - Got: `No lasting change was found.` The three records are "probably a neighbor's", and the rise is
     under "Planned maneuvers with no change seen".
   - With noise and drag of 0.02 km a day, 10 of 200 such histories had no change (drops of 0.3 to 2 km,
     made good by 40% or more after three or four records).
4. **A satellite that only ever went down gets an unexpected rise, just before a long descent.**
   - Input: `7.tle -m 7.csv -o out`. It has four records a day with no noise, a logged drop of 2 km, and
     four days later a logged descent of 1 km a day for 80 days.
   - Right: no unexpected change. Each record is lower than the one before, and both burns are as logged.
   - Got: `First unexpected change`, on 2018-04-10, of `altitude +0.500 km`, with no caution. The descent
     itself is no change, and 94 good records are strays.
   - With noise, 6 of 100 such histories had a rise, and none did without the first drop.
5. **A short title that isn't ASCII is called damaged.**
   - Input: `8.tle -o out`. Each of its 20 records has a Cyrillic title of 21 characters.
   - Right: the titles are in cleaned.tle. NOTES.md allows a title "at most 24 characters".
   - Got: `20 damaged`, and no titles in cleaned.tle. The element lines are kept.

### For the owner to decide
README.md or NOTES.md allows each of these, but they could hurt a user. I saw them all.
- **A descent of 100 km can get `No lasting change was found.`** At 1 km a day for 100 days from 500 km,
  with months of calm on both sides, that's the whole answer. The thrust is 50 times the drag before it,
  but the air is thicker after it. README.md says that strong thrust for months is a change.
- **Thrust that goes just as logged can be the first unexpected change.** Only a part of it is seen, and
  that part is `not-as-planned` for falling short. A logged rise of 2.04 km over eight days gave +0.097 km,
  and a logged descent of 41 km gave -0.337 km. It happened in up to 3 of 100 histories of each kind.
- **A small turn that the operators undo is a mix-up.** An unlogged turn of 0.01°, with a logged turn
  back ten days later, gets `No lasting change was found.` No neighbor is in the archive.
- **A drop during a mix-up of over a month can pass for drift,** even where the numbers were traded and
  the archive has all of our orbit under the other number. One of 0.7 km did, in 37 days.

### Tried, with nothing else found
- Quiet histories at 420 to 800 km, with storms, from one record in two weeks to 15 a day. One logged
  burn, from one record a week to 100 a day. A burn before a reentry.
- Trades and loans with a burn of either satellite, and with the two numbers switching on different days.
  Up to 1 in 100 had a false change. Of the three that I read, two were bug 2, and one had a caution.
- A reference beside burns, station keeping and mix-ups, with a tumble and without: 900 pairs, each with
  the right number of shifts. Eight had a change too many or too few. The one that I read was a false
  drop of 4.1 km, across a mix-up of 40 days just after a tumble, which is like README.md's storm in a gap.
- 12,000 histories of three satellites that swap numbers, with reissued and bad records, gave no panic.
- A record dated after the end of a steep fall, which left the warning as it was. Log dates in the years
  0 and 9999, a leap second, and the largest `--lag`, `--persist` and `--tolerance`.
- Ten years with 700 trades, and 300,000 records (under 2 s). A log of 1,200 burns whose rows all run to
  the end of the history took over five minutes. I don't count it, since a real log is unlikely to do
  that, and rows of 30 days took 0.4 s.

### The inputs
This uses `records` and `save` from the first review.

```python
days = range(120)
ours = records(days, km=lambda d: -2 * (d > 40) + 10 * (d > 55))
save('4b.tle', ours)
ours[41:43] = records(days)[41:43]
ours[56:58] = records(days, km=lambda d: -2 * (d > 40))[56:58]
save('4a.tle', ours)
save('4.csv', 'start,altitude_km\n2018-02-25,10\n')

days, other = [i / 2 for i in range(240)], dict(km=lambda d: 1 - 0.06 * d, u=120)
for name, drop in ('5a', 0), ('5b', 2):
    ours = records(days, km=lambda d: -drop * (d > 60))
    save(f'{name}-own.tle', ours[:100] + ours[140:])
    ours[100:140] = records(days, **other)[100:140]
    save(f'{name}.tle', ours + records(days, number=43112, **other))

save('6.tle', records(range(120), km=lambda d: -0.06 * d - 1.5 * (d > 50) + 0.8 * (d > 53)))
save('6.csv', 'start,altitude_km\n2018-02-23,0.8\n')

days, lost = [i / 4 for i in range(1440)], [0]  # The air thickens by e every 60 km.
for d in days:
    lost.append(lost[-1] + (0.02 * 2.718 ** (lost[-1] / 60) + (100 <= d < 180)) / 4 + 2 * (d == 96))
save('7.tle', records(days, km=lambda d: 0.02 * d - lost[int(d * 4)]))
save('7.csv', 'start,end,altitude_km\n2018-04-07,,-2\n2018-04-11,2018-06-29,-80\n')

save('8.tle', ['КОСМОС 2542 (Нивелир)\n' + record for record in records(range(20))])
```
