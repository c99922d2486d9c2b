# Reviews

## 2027-01-09, at 433da8b

I read the rules and the views, and drove the built page in Chromium. Dates below are in March 2026,
and records have no times unless they're given. The challenge runs from the 2nd to the 6th, unless
a case says otherwise.

These held:
- 840 drawn days, imported in shuffled order, scored what a brute-force model of the rule for
  overlaps gave. Then 23 spreads kept every total. Three days off took out just their own records, and
  unmarking them after a reload restored the save and the download exactly.
- Asking, answering, changing a verdict and starting over, each with Undo. Double clicks, keys
  behind a dialog, the same file twice, and time zones at both ends of the world.
- Names such as `__proto__`, `=SUM(A1)` and `<b>😀</b>`, repeated columns, a byte-order mark,
  semicolons, and impossible dates and counts.
- With 23,920 records and 11,960 cases, no step took over four seconds. At 52,700 records, or with
  storage full, the page says that it couldn't save.

### Bugs

**1. A typed copy of a device's total counts twice, unseen, if the typed row has times.**

    walker,team,date,source,start,end,steps
    Ana,Red,2026-03-06,watch,,,8000
    Ana,Red,2026-03-06,hand,00:00,23:59,8000

Ana also has a watch total of 8,000 on each of the 2nd to the 5th. Bo (Blue) has 9,000 on all five days.
- Right: her 6th is queued as "Typed in, but already counted", and could change the winner, since
  counting it once leaves Red 40,000. README.md says that a typed entry that looks like a copy is
  queued, and that a total with no times is a record of the whole day. The page does just this if
  neither row has those times, if both do, or if only the watch's does.
- Seen: the day counts 16,000, and the queue is empty. The banner says "Red lead", 48,000 to 45,000,
  and "No day is in doubt." It's the same with 00:00 to 00:00, or 07:00 to 21:00.

**2. A verdict stays lapsed after its day's records are put back, and the lead flips.**

Ana (Red) has a watch total of 8,000 on each day but the 4th. For the 4th the file has a watch total
of 2,000, and then a typed 60,000. Bo (Blue) has 9,000 on every day. Take the repair, so that Blue
leads, 45,000 to 40,000. Remove Ana's 2,000 under Records, and import the same file again.
- Right: the repair applies again, and Blue leads. The day has just the records that she ruled on,
  and README.md says that a lapsed verdict "applies again if that's put back, as by removing the new
  record".
- Seen: Red leads with 94,000. The day is queued, with "The records have changed since your verdict,
  so it no longer applies."
- README.md's own example fails too. After the repair, import the file with the 2,000 row in it
  twice, and then remove one of the two. Red still has 94,000.

### For the owner to decide

Each of these may be deliberate, but could hurt someone. I saw them all on the page.

1. **Should a day off wipe out a weekend that was uploaded on it?** Over the 2nd to the 10th, Ana has
   8,000 on the 2nd to the 6th and the 10th, and a phone total of 24,000 on Monday the 9th, which is
   spread. Bo has 7,000 a day. Marking the 9th off also takes her 16,000 for Saturday and Sunday,
   which still count. Blue wins, 56,000 to 48,000, and "No day is in doubt." With those shares Red
   would have 64,000. README.md gives this rule, but neither the banner nor the queue warns of it.
2. **Should steps that were walked on a day off be weighed, when they arrive a day late?** The 5th is
   off. Ana has 8,000 on the 2nd to the 4th, and 16,000 on the 6th. Bo has 9,000 a day. Red leads,
   40,000 to 36,000. The case says that it may hold steps from a day off, yet it's under "Won't change
   the winner", and Red is "Ahead either way". Without that day's half, Blue wins.
3. **Should a rest day hide a typed copy?** Ana has a watch total of 8,000 on each day but the 5th,
   and also types 7,900 on the 6th. Bo has 7,000 a day. Her 6th is "2 days uploaded at once", under
   "Won't change the winner", and the suggested spread keeps all 15,900. The copy is never named,
   though Blue would win without it, 35,000 to 32,000.
4. **Should two typed copies be counted once?** A watch total of 8,000, with a typed 10,000 and a
   typed 10,100, as after a corrected row, is offered "Count it once, for 12,100". That's more than any of
   the three.
5. **Should rows of 0 count as silence?** With phone totals of 0 on Saturday and Sunday, Monday's
   24,000 is "A big day with little detail". It's offered a cut to 8,000, and no spread.
6. **Should a steady huge count be shown?** Someone who types 34,000 every day is never queued.
7. **Should Settings undo what another tab saved while it was open?** Open Settings, mark the 4th off
   in a second tab, and then save a new name in the first. The 4th counts again, with no warning.
8. **Should a quote mark in a note refuse a whole import?** Tab-separated cells with the note
   `the "long" way` add no records at all. The preview says "0 new records", and names just that line
   as left out.
9. **Should short records keep their seconds?** A phone's 30 steps from 08:00:05 to 08:00:20 and 40
   from 08:00:25 to 08:00:50 count 40. And 300 steps from 09:00:01 to 09:01:58, which is 154 a minute,
   are "Faster than feet can go", with a repair that counts 0.

## 2027-01-09, at 39ad961

A second look, at what the review above left out, again on the built page in Chromium. Dates and
records are written as they are there. The code hasn't changed since, so its findings are still open.

These held:
- In 250 drawn verdicts, reopenings, standing rulings and withdrawals, each verdict and ruling did
  what it had promised beforehand. Each of 65 Undos restored the save exactly.
- Undo kept another tab's import, from a frozen tab and from one that Back had restored.
- Searching the tables, and removing records from the results. Typing "Ana" in the form beside a
  known "Diana". An empty file, one with only headings, old Mac line endings, and UTF-16, which is
  refused.
- With 250 teams and 15,000 records, importing took under five seconds, and a verdict about one. Two
  devices reporting every minute, for 40,320 records, were quicker.

### Bugs

**1. Ditto marks in the notes drop rows from an import, with no warning.** Paste these cells, with
tabs between them:

    walker  team  date        source  steps  note
    Ana     Red   2026-03-02  hand    9000   Pedometer
    Ana     Red   2026-03-03  hand    9000   "
    Ana     Red   2026-03-04  hand    9000   "

Bo (Blue) follows, with a watch total of 8,000 on each of those days.
- Right: six records, and Red leads, 27,000 to 24,000. Or else the preview names what it left out, as
  it does for other rows that it can't read.
- Seen: the preview says only "5 new records." Ana's 4th has become the note on her 3rd. Blue leads,
  24,000 to 18,000, and "No day is in doubt."
- Every row between two such marks goes too. A comma-separated file with Bo's five rows between them
  gave 2 records out of 8, and no Blue team. A file that escapes the marks, as `""""`, is read rightly.

**2. A typed copy hides an impossible burst that decides the race.**

    walker,team,date,source,start,end,steps
    Ana,Red,2026-03-06,watch,08:00,08:40,4000
    Ana,Red,2026-03-06,phone,17:00,17:10,9000
    Ana,Red,2026-03-06,hand,08:00,08:40,4000

Ana also has a watch total of 8,000 on each of the 2nd to the 5th. Bo (Blue) has 8,000 on all five days.
- Right: the case names the 900 steps a minute, and could change the winner, since Red has 36,000
  without the burst and the copy, to Blue's 40,000. SPEC.md puts such cases first. Without the typed
  row the page does just that: "Faster than feet can go", and "Then Blue lead."
- Seen: it's only "Typed in, but already counted", under "Won't change the winner", and Red is "Ahead
  either way". Nothing mentions the pace. The suggested repair keeps the burst, so Red wins with 45,000
  and "No day is in doubt." Reopening the day shows the same case again.
- A typed 500 that's sent twice hides it too. README.md says that a repair mends one thing, but here
  the organizer is never told of the second.

**3. Moving the first day is reported as a change to the records.** This one changes no score. Ana has
phone totals of 8,000 on the 2nd and the 3rd, and 24,000 on the 6th. Take the spread, and then move the
first day to the 5th.
- Right: the verdict lapses, and the case says that a day of the spread has left the challenge, as it
  explains for a day off.
- Seen: "The records have changed since your verdict", though none has.

### For the owner to decide

I saw each of these on the page. Several are gaps that README.md names.

1. **Should "Go by the watch" go by a watch's daily total?** Each day Ana has a watch total of 6,000 and
   a phone's 9,000 from 08:00 to 09:30. Bo has 8,000. The ruling says "There's nothing to repair", and
   Red wins on the phone's count, 45,000 to 40,000. With the watch's rows timed 00:00 to 00:00, Blue
   wins, 40,000 to 30,000. README.md calls both a record of the whole day, but also says that a total
   stands in "if it's higher".
2. **Should an import say that a row looks corrected?** Ana types 8,000 a day, and Bo has 9,000. Correct
   her 6th to 8,100 in the spreadsheet, and import it again. The day counts 16,100 and isn't queued, so
   Red leads, 48,100 to 45,000. The preview says "1 new record".
3. **Should an import name its new walkers?** Ana Lee has 9,000 a day, but one row has two spaces in
   her name. That makes a second walker, and halves Red to 22,500, behind Bo's 40,000. Neither the
   preview nor the queue says so. The form doesn't warn that a mistyped "Anna" goes on "No team", either.
4. **Should a late upload be checked against another device's days?** Over the 2nd to the 9th, Ana's
   watch has 6,000 a day, and her phone sends 18,000 on Monday the 9th. Bo has 7,000 a day. Her weekend
   counts twice, and Red wins, 60,000 to 56,000. The case is "One day on two devices", under "Won't
   change the winner", and suggests accepting.
5. **Should steps that she adds on the page's advice be called a copy?** Ana has a watch total of 6,000,
   and her phone has 5,000 from 18:00 to 18:50, while the watch was charging. Her answer of 11,000 is
   refused: "For steps that they missed, add a record by hand." Added with its times, that record is
   said to be "in here twice", though it counts once. The suggested repair takes it out again, and so
   does a standing "Count it once", without queueing it.
6. **Should these exact typed copies be spotted?** Each counts twice, and is never named. The first two
   aren't queued at all.
   - A watch has walks of 4,000 and 7,000, and she types 7,000 with no times.
   - A watch has 8,000 from 06:00 to 12:00, and she types 8,000 from 07:00 to 08:10.
   - A watch total is 7,000 and a phone's is 10,000, and she types 7,000. Accepting 17,000 is suggested.
7. **Should an import say which verdicts it would undo?** After a typed 80,000 is repaired, a phone total
   of 0 arrives for that day. The preview says "1 new record". Then the 80,000 counts again, and the lead
   flips. The day is queued.
8. **Should the first import say which dates it chose?** One stray row for February 3, among a week in
   March, starts the challenge on February 3. It counts, and gives Red the lead, 48,000 to 45,000. Only
   the banner's dates show it.
9. **Should a last weekend count, if it's uploaded on Monday?** The challenge ends on Sunday the 8th, and
   Ana's 24,000 arrives on the 9th. It's noted as outside the dates, but there's no case and no spread.
   Blue wins, 49,000 to 40,000, where her weekend would give Red 56,000.
10. **Should an answer for one day drop the rest of an upload?** On a weekend's 24,000, enter Monday's
    7,500 as "Their count for the day". The other 16,500 go, and the lead with them. Unlike Accept and
    Repair, an answer says nothing beforehand.
11. **Should these slips be read differently?**
    - A typed `9,100` without quotes, in a row that leaves off its note, is 9 steps with the note "100".
      It isn't reported or queued.
    - A typed 19,000 isn't queued for someone whose usual day is 1,900.
    - With typed days of 8,000, 80,000 and 80,000, it's the 8,000 that's called a slip, and it's offered
      80,000.
    - A typed 140,000 after 13 silent days is "One zero too many", and a cut to 14,000 is suggested.
12. **Should "Start afresh with these dates" keep the days off that she has just ticked?** She sets next
    week's dates, ticks its holiday and starts afresh. The holiday isn't saved, and nothing says so.
13. **Is storage large enough for records by the minute?** Two walkers' week of them, 40,320 records, is
    saved, but the fourth verdict isn't. The page says so. README.md gives only 50,000 records as the limit.
