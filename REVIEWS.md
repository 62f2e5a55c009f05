# Reviews

## January 9, 2027, at 53b5310

**No bug was found.** Some cases that could hurt a user are listed below, for the owner to decide.

### What was tried

All of it was on the built page in Chromium, mostly with the clock at 9 AM on March 1, 2027.

- 250 random diaries with two promises each, against a separate model of README.md's rules. The
  totals, verdicts, figures, number of patterns and key all agreed, and no hidden name was in a summary.
- Real PDFs with names hidden, one from dark mode and one with an episode that's five pages long.
  Neither had the key or a reporter's name, and no report was seen to be cut off.
- Dates typed key by key, odd lengths and text, far-off dates, a change of the clocks, double clicks,
  reloading and Back.
- Two tabs, full storage, a damaged save, a file cut short, the same file twice, one diary inside
  another, and erasing and then getting everything back from a download.
- Three years with 14,235 entries and 70 patterns. Summary took 7 s to open, and Patterns 2 s.

### For the owner to decide

Each follows README.md or a ticket, so none is counted as a bug. Quiet hours are 10 PM to 7 AM.

1. **Hidden names can still reach the yard.** A report that says "Woke Ana at number 4" is quoted
   whole. The key warns of that, but doesn't say which reports to read. Pressing Summary in the menu
   clears the tick, even from a ticked summary. Should either be caught before printing?
2. **A yard that kept its promise can be told that it didn't.** It promises half from February 1, and
   cuts Tuesday night's noise, which starts at 5:30 AM, from 60 minutes to 20. Ana is home every night
   from January 4, but leaves at 5:30 until January 25, so she hears just one of January's four. The
   page says "not been kept" and "up 34%", from 15 to 20. Should nights before that missed the noisy
   times count as silent?
3. **A yard that only moved its noise is said to have kept its promise.** Ana always leaves at 6 AM,
   and Tuesday's hour moves from 5:00 to 5:30. Half is "kept so far", from 60 to 30, although each of her
   reports since runs right up to the minute she left. The limit on moved noise was accepted earlier.
4. **One person can count as two witnesses.** Only capitals, spaces at the ends and how an accent is
   typed are ignored in a name. "Pat O'Neil" and "Pat O’Neil", as a phone may type it, get two numbers,
   and their episode is "heard by 2 neighbors". So do "Ana Lee" with one space and with two, which look
   the same in the key. Two people who both write "Sam" share a number. The ticket says that spellings
   match "as today". Should more of them match?
5. **A broken promise can show "0 minutes" since.** Cy is home from February 15, no noise is promised
   from the 18th, and both Friday nights have an hour. The verdict is right, but the large figure since
   is "0 minutes of noise in a typical week", as no Friday came before. A note below says so, but the
   yard could quote the 0. Should a promise of no noise leave out those weekdays?
6. **Listening just when the page says to isn't enough.** It says "On Tuesday nights, listen from
   5:00 AM to 6:00 AM". After four weeks of doing just that, it still says so, since a night also needs
   80% of its quiet hours. Should the advice say that too?
7. **An alarm that's reported as an engine keeps a promise of no alarms.** "Engine and beeping", under
   Engine running, leaves it "kept so far". The summary explains this, but the report's form doesn't.
8. **Numbers change between two summaries.** Merging a newcomer's one earlier entry moved all three
   neighbors up by one. A key that wasn't written down is then gone.
9. **One slip loses typed words.** Escape drops a half-written report, and "Remove it" drops a promise
   and the yard's words, both without asking. An older file then offers that promise again, ticked if
   it was the only one.
10. **A tab can be left unable to save.** If its save fails and another tab then saves, it saves nothing
    more, even when there's room. Its warning stays up, and a reload loses those reports.
