# Reviews

## 2027-01-09, at 433da8b

I read the rules and the views, and drove the built page in Chromium. Dates below are in March 2026,
and records have no times unless they're given. The challenge runs from the 2nd to the 6th, unless
a case says otherwise.

These held:
- 840 drawn days, imported in shuffled order, scored what a brute-force model of the rule for
  overlaps gave. Then 23 spreads kept every total. Three days off took out just their own records, and
  unmarking them after a reload restored the save and the download exactly.
- Asking, answering, changing a verdict and starting over, each with Undo. Double clicks, keys
  behind a dialog, the same file twice, and time zones at both ends of the world.
- Names such as `__proto__`, `=SUM(A1)` and `<b>😀</b>`, repeated columns, a byte-order mark,
  semicolons, and impossible dates and counts.
- With 23,920 records and 11,960 cases, no step took over four seconds. At 52,700 records, or with
  storage full, the page says that it couldn't save.

### Bugs

**1. A typed copy of a device's total counts twice, unseen, if the typed row has times.**

    walker,team,date,source,start,end,steps
    Ana,Red,2026-03-06,watch,,,8000
    Ana,Red,2026-03-06,hand,00:00,23:59,8000

Ana also has a watch total of 8,000 on each of the 2nd to the 5th. Bo (Blue) has 9,000 on all five days.
- Right: her 6th is queued as "Typed in, but already counted", and could change the winner, since
  counting it once leaves Red 40,000. README.md says that a typed entry that looks like a copy is
  queued, and that a total with no times is a record of the whole day. The page does just this if
  neither row has those times, if both do, or if only the watch's does.
- Seen: the day counts 16,000, and the queue is empty. The banner says "Red lead", 48,000 to 45,000,
  and "No day is in doubt." It's the same with 00:00 to 00:00, or 07:00 to 21:00.

**2. A verdict stays lapsed after its day's records are put back, and the lead flips.**

Ana (Red) has a watch total of 8,000 on each day but the 4th. For the 4th the file has a watch total
of 2,000, and then a typed 60,000. Bo (Blue) has 9,000 on every day. Take the repair, so that Blue
leads, 45,000 to 40,000. Remove Ana's 2,000 under Records, and import the same file again.
- Right: the repair applies again, and Blue leads. The day has just the records that she ruled on,
  and README.md says that a lapsed verdict "applies again if that's put back, as by removing the new
  record".
- Seen: Red leads with 94,000. The day is queued, with "The records have changed since your verdict,
  so it no longer applies."
- README.md's own example fails too. After the repair, import the file with the 2,000 row in it
  twice, and then remove one of the two. Red still has 94,000.

### For the owner to decide

Each of these may be deliberate, but could hurt someone. I saw them all on the page.

1. **Should a day off wipe out a weekend that was uploaded on it?** Over the 2nd to the 10th, Ana has
   8,000 on the 2nd to the 6th and the 10th, and a phone total of 24,000 on Monday the 9th, which is
   spread. Bo has 7,000 a day. Marking the 9th off also takes her 16,000 for Saturday and Sunday,
   which still count. Blue wins, 56,000 to 48,000, and "No day is in doubt." With those shares Red
   would have 64,000. README.md gives this rule, but neither the banner nor the queue warns of it.
2. **Should steps that were walked on a day off be weighed, when they arrive a day late?** The 5th is
   off. Ana has 8,000 on the 2nd to the 4th, and 16,000 on the 6th. Bo has 9,000 a day. Red leads,
   40,000 to 36,000. The case says that it may hold steps from a day off, yet it's under "Won't change
   the winner", and Red is "Ahead either way". Without that day's half, Blue wins.
3. **Should a rest day hide a typed copy?** Ana has a watch total of 8,000 on each day but the 5th,
   and also types 7,900 on the 6th. Bo has 7,000 a day. Her 6th is "2 days uploaded at once", under
   "Won't change the winner", and the suggested spread keeps all 15,900. The copy is never named,
   though Blue would win without it, 35,000 to 32,000.
4. **Should two typed copies be counted once?** A watch total of 8,000, with a typed 10,000 and a
   typed 10,100, as after a corrected row, is offered "Count it once, for 12,100". That's more than any of
   the three.
5. **Should rows of 0 count as silence?** With phone totals of 0 on Saturday and Sunday, Monday's
   24,000 is "A big day with little detail". It's offered a cut to 8,000, and no spread.
6. **Should a steady huge count be shown?** Someone who types 34,000 every day is never queued.
7. **Should Settings undo what another tab saved while it was open?** Open Settings, mark the 4th off
   in a second tab, and then save a new name in the first. The 4th counts again, with no warning.
8. **Should a quote mark in a note refuse a whole import?** Tab-separated cells with the note
   `the "long" way` add no records at all. The preview says "0 new records", and names just that line
   as left out.
9. **Should short records keep their seconds?** A phone's 30 steps from 08:00:05 to 08:00:20 and 40
   from 08:00:25 to 08:00:50 count 40. And 300 steps from 09:00:01 to 09:01:58, which is 154 a minute,
   are "Faster than feet can go", with a repair that counts 0.
