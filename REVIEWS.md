# Reviews

## January 9, 2027, at 53b5310

**No bug was found.** Some cases that could hurt a user are listed below, for the owner to decide.

### What was tried

All of it was on the built page in Chromium, mostly with the clock at 9 AM on March 1, 2027.

- 250 random diaries with two promises each, against a separate model of README.md's rules. The
  totals, verdicts, figures, number of patterns and key all agreed, and no hidden name was in a summary.
- Real PDFs with names hidden, one from dark mode and one with an episode that's five pages long.
  Neither had the key or a reporter's name, and no report was seen to be cut off.
- Dates typed key by key, odd lengths and text, far-off dates, a change of the clocks, double clicks,
  reloading and Back.
- Two tabs, full storage, a damaged save, a file cut short, the same file twice, one diary inside
  another, and erasing and then getting everything back from a download.
- Three years with 14,235 entries and 70 patterns. Summary took 7 s to open, and Patterns 2 s.

### For the owner to decide

Each follows README.md or a ticket, so none is counted as a bug. Quiet hours are 10 PM to 7 AM.

1. **Hidden names can still reach the yard.** A report that says "Woke Ana at number 4" is quoted
   whole. The key warns of that, but doesn't say which reports to read. Pressing Summary in the menu
   clears the tick, even from a ticked summary. Should either be caught before printing?
2. **A yard that kept its promise can be told that it didn't.** It promises half from February 1, and
   cuts Tuesday night's noise, which starts at 5:30 AM, from 60 minutes to 20. Ana is home every night
   from January 4, but leaves at 5:30 until January 25, so she hears just one of January's four. The
   page says "not been kept" and "up 34%", from 15 to 20. Should nights before that missed the noisy
   times count as silent?
3. **A yard that only moved its noise is said to have kept its promise.** Ana always leaves at 6 AM,
   and Tuesday's hour moves from 5:00 to 5:30. Half is "kept so far", from 60 to 30, although each of her
   reports since runs right up to the minute she left. The limit on moved noise was accepted earlier.
4. **One person can count as two witnesses.** Only capitals, spaces at the ends and how an accent is
   typed are ignored in a name. "Pat O'Neil" and "Pat O’Neil", as a phone may type it, get two numbers,
   and their episode is "heard by 2 neighbors". So do "Ana Lee" with one space and with two, which look
   the same in the key. Two people who both write "Sam" share a number. The ticket says that spellings
   match "as today". Should more of them match?
5. **A broken promise can show "0 minutes" since.** Cy is home from February 15, no noise is promised
   from the 18th, and both Friday nights have an hour. The verdict is right, but the large figure since
   is "0 minutes of noise in a typical week", as no Friday came before. A note below says so, but the
   yard could quote the 0. Should a promise of no noise leave out those weekdays?
6. **Listening just when the page says to isn't enough.** It says "On Tuesday nights, listen from
   5:00 AM to 6:00 AM". After four weeks of doing just that, it still says so, since a night also needs
   80% of its quiet hours. Should the advice say that too?
7. **An alarm that's reported as an engine keeps a promise of no alarms.** "Engine and beeping", under
   Engine running, leaves it "kept so far". The summary explains this, but the report's form doesn't.
8. **Numbers change between two summaries.** Merging a newcomer's one earlier entry moved all three
   neighbors up by one. A key that wasn't written down is then gone.
9. **One slip loses typed words.** Escape drops a half-written report, and "Remove it" drops a promise
   and the yard's words, both without asking. An older file then offers that promise again, ticked if
   it was the only one.
10. **A tab can be left unable to save.** If its save fails and another tab then saves, it saves nothing
    more, even when there's room. Its warning stays up, and a reload loses those reports.

## January 9, 2027, at da28c8a

A second look, at what the review above left out. **One small bug was found, in how a long diary
prints.** No figure or verdict was found to break README.md's rules.

### What was tried

All of it was on the built page in Chromium, with real keys and clicks where those mattered. Unless a
case says otherwise, it's 9 AM on March 1, 2027, and quiet hours are 10 PM to 7 AM.

- Closing and killing the browser just after a report, a timing and an erasing, also with the clock
  set back. A frozen tab, one brought back by Back, a tab from an earlier version, blocked storage,
  and a host without HTTPS.
- One summary in eight time zones and seven browser languages, and both changes of the clocks.
- The name's suggestions with Enter, Tab, Escape and the mouse. Lengths such as "1,5" and "1:30",
  years of two to six digits, and names such as `__proto__` or half an emoji.
- Three files at once, each merged or dismissed. Files with a byte-order mark, in UTF-16, from a later
  version and for another street. Double clicks on Merge, Add report and the stopwatch at four sizes.
- Searching, sorting and paging Entries, and a ticked summary while another tab adds or erases.
- Two years with 6,500 entries and six promises, also as one unbroken noise. Nothing held the page up
  for a second. PDFs of up to two years, on A4 and US Letter.

### The bug

**On paper, a page break cuts a row of a long diary's weekly bars in two.**

- **Input.** Ana is home from 10 PM to 7 AM every night from March 3, 2025 to February 28, 2027. On
  each Tuesday night, Bo reports an engine from 5:00 to 6:00 AM. The yard promised half the noise from
  February 2, 2026. Save the summary as a PDF on US Letter, with the default margins.
- **The right answer.** All 104 bars are the same height, each with its date and its "60". README.md
  says that a week's bar is all of its noise, and this is the copy that goes to the yard.
- **What it did.** The 14 weeks from October 12, 2026 to January 11, 2027 are cut across. Page 2 ends
  with their tops, which have no dates. Page 3 begins with those dates, under bars about a quarter of
  the right height, with no number and no dashed line. That page reads as three months in which the
  yard kept its promise. The verdict and figures on page 1 are right.
- It also happens with 85 such weeks, but not with 84. On A4 this diary prints whole, but one with
  incomplete weeks had the tops of two numbers left on the page before.

### For the owner to decide

None of these is counted as a bug. The numbers go on from the review above.

11. **A second promise can be "kept" with no change since it was made.** Tuesday's noise is 120 minutes
    for four weeks from December 7, and then 60 every week from January 4. From February 1 the yard
    promises three quarters. That's "kept so far" and "down 33%", from 90 to 60, since December is still
    in the figure before. Should a promise be able to say where its "before" begins?
12. **A yard that's back to its old noise is still "kept so far".** It promises half from January 4,
    drops Tuesday's hour for four weeks, and then makes all of it for the latest four. The first screen
    says "down 50%". Only the bars show the relapse. Should the words say so too?
13. **A time after midnight lands on the night before.** On the screen for the night of February 9,
    press "I heard noise" and change just the time, to 5:00 AM. The report goes to the night of
    February 8, and the screen still says that the quiet hours were quiet. Likewise, with quiet hours
    from 11 PM, changing "I was home" to start at 12:15 AM makes February 27 "Quiet", and leaves last
    night as "Nobody listening". The forms show the date, but not the night. Should they name it?
14. **A tab that's left open from before there could be several promises can undo newer work.** Add a
    report in today's page, and then one in a tab of a6b1182. That tab warns that the diary can't be
    read, but still shows it and saves over it. The first report is then missing in today's page, which
    gives no warning. Its text is set aside in storage, but no screen can get it back.
15. **Another street's file can be merged with no warning.** A diary that was begun with "I heard
    noise" has no name. The merge then doesn't say that a file is for Dock Road, and renames the diary
    to that. A merge can't be undone, except by withdrawing each entry, or erasing and opening a backup.
16. **A timed noise can be refused for a change of the clocks that came before it.** In New York on
    November 1, 2026, time 45 minutes from the second 1:30 AM. The form says "The clocks changed during
    that", though they didn't. README.md says that the repeated hour is treated as one.
