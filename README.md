# Neighborhood Noise Diary

This is a diary for people who live beside a loading yard. It merges their reports into episodes,
measures the noise in quiet hours, finds its weekly pattern, and says whether the yard has kept its
promises. It's a web page with no server, written in Stet. Stet's pages are experimental, and this
one has only been tried in Chromium.

    stet run --watch    # serves it at http://127.0.0.1:8080, with Node 22.15 or later
    stet test
    stet prove
    stet release        # writes site/dist, for a host that serves index.html at every address

## An example

The page opens on a made-up street. To record last night's noise in a diary of your own:

1. Press **Start your own diary**, type "Mill Lane", and press **Save**. The quiet hours are 10 PM
   to 7 AM.
2. Press **I was home**, which opens on the last night whose quiet hours are over. Type "Ana" as
   your name, and press **Add time at home**.
3. Open that night, under "Night by night", and press **I heard noise**. As Ana, report "Engine
   running" from 11:00 PM for 10 minutes, in the words "Truck idling", and press **Add report**.
4. Do the same as Bo, from 11:05 PM for 10 minutes, in the words "Woke the baby".
5. Press **Summary**. It has 15 min of noise on 1 night, and one episode, from 11:00 to 11:15 PM,
   with both quotes:

   > Engine running for 15 min, heard by 2 neighbors. The reports add up to 20 min, but each minute
   > counts once.

**Print or save as PDF** makes the copy to send. If it's for the yard, first tick **Hide neighbors'
names**, and write down the key.

**Time it now** times a noise to write up later. **Promise** is where the yard's promises are
recorded and judged, and **Patterns** can be split at any promise's first night. **Entries** is
where a mistake is withdrawn or restored. **Share** downloads the diary as a file, and merges a
neighbor's. The diary is kept only in your browser, so that file is also your backup.

## The rules

### What must always hold

1. **A minute of noise counts once,** however many people report it. Reports that overlap or touch
   make one episode.
2. **A night that nobody heard is never quiet.** A night runs from noon to noon. It's *well heard*
   if someone was listening for 80% of its quiet hours, and quiet only if no noise was reported in
   them either. A report counts as listening for its own minutes.
3. **Every episode keeps its reports, word for word.** No entry can be edited or taken out, even by
   a neighbor's file. One that's withdrawn isn't counted, but stays on record.
4. **Nothing counts before it has happened.**
5. **Each promise is judged alone.** Its verdict, figures and weeks never depend on another promise,
   or on noise that it doesn't cover, except that whoever reported that was listening.
6. **A yard that changes nothing never passes.** If it makes its covered noise at the same minutes
   every week, and any has been reported, it's never said to have kept the promise, so long as
   whoever is home reports it every time.
7. **Missed noisy times never earn the yard a pass, or get it accused.** A promise that's called
   kept would still be kept if the noisy times that were missed, on nights since that count, had all
   been noise. One that's called not kept would still be so if those on nights before that count had
   been.
8. **The percentage never shows a broken cut as reached,** or a kept one as falling short. Nor does
   a broken promise of no noise ever have 0 as its figure since.
9. **Whether a quarter of an hour is in a pattern** depends only on that weekday's noise and
   listening within half an hour of it.
10. **Neighbors who swap files end up with the same entries and withdrawals,** in whatever order and
    however often they open them. If two copies word an entry differently, each keeps its own.
11. **A merge never changes or removes one of your promises.**
12. **One neighbor is one witness.** Wherever neighbors are counted, listed or numbered, two
    spellings are one neighbor if they differ just in capitals, in spaces at the ends, in how an
    accent was typed, or in the apostrophes ' ‘ ’ and ʼ. Any run of spaces, including no-break ones
    and tabs, is one space. A list gives the first spelling that it meets, and each entry keeps its
    own.
13. **Hiding names changes only the neighbors' names in a summary,** and no finding, no other screen
    and nothing that's saved or shared. Each neighbor has one number, and no two share one.
14. **Changing only a starting time never moves an entry off the night that its form was opened
    for.** The date moves to match, until you change it yourself. That covers "I was home", and "I
    heard noise" on a night's screen. Other reports are for no one night, and keep their date.

### Entries and nights

15. A report lasts up to 12 hours, and time at home can be entered for up to 31 nights at once. Both
    have to be over, and no more than 366 days old, and their times are kept as typed. The forms
    spell those out, and name the night in which the entry starts, or the first and last of several.
16. The diary's dates take in every entry that's counted, and run on to the last night whose quiet
    hours are over. A summary has each night that's chosen from those, and the whole of each episode
    that reaches into them. Those episodes' minutes in its quiet hours add up to its total. It also
    says how many entries were withdrawn.
17. A night is "Still to come" until its quiet hours are over, or an entry reaches into them. It's
    left out of the unknown nights, a pattern's unknown weeks, and a promise's nights and weeks. Its
    episodes still show, and can be part of a pattern.

### How a promise is judged

A diary can have any number of promises, which are listed by first night and then as they were
recorded. Each has a goal, which is a cut or no noise, and the yard's words.

18. A promise *covers* one or more kinds of noise, on the nights of one or more weekdays. Sunday
    morning belongs to Saturday night. It either follows the quiet hours as they change, or has
    hours of its own, which can't run through noon. By default it covers all noise in quiet hours on
    every night, and so does one from before a diary could have several.
19. It's judged only by that noise, on those nights, and its hours decide whether a night is well
    heard or still to come. The totals, the nights' labels, the episodes and the patterns go by all
    noise and the quiet hours.
20. A weekday's *noisy times* are the clock minutes that had covered noise on any of its nights
    before the promise. A night before *counts* if it's well heard. A night since also needs someone
    listening for 80% of its noisy times, or all of them for a promise of no noise.
21. Any covered noise since breaks a promise of no noise. Otherwise it's too soon to say until as
    many nights count on each side as the promise has weekdays, and at least three, though a promise
    of no noise needs none before. Each weekday with noisy times also needs a night that counts
    since, and a promise that would be kept needs one on all of its weekdays.
22. The *figures* before and since are minutes of noise in a typical week: each weekday's average
    over its nights that count, added up. A weekday with no night that counts before is left out of
    both. A figure with no nights in it is unknown, and so is the figure since while a weekday still
    needs a night under rule 21. The change is then unknown too.
23. A cut gets *two tries*. The first adds, to each weekday's minutes since, the noise that the
    figure leaves out, and each noisy time that nobody heard on a night that counts. The second
    instead does the same for the minutes before. Neither adds nights, but a weekday with none that
    count is taken to have one. The cut is kept if the first try meets the goal, not kept if the
    second doesn't, and otherwise too close to call. Nothing is rounded, and a tie keeps the
    promise.
24. A summary of some dates judges by its own nights, but takes the noisy times from every night
    before the promise. If all the noise is since the promise and outside those dates, the times of
    that noise are used, so that choosing dates can't hide it. Such a summary says that its verdict
    is for those dates alone, and gives the whole diary's too.

### What's shown with a verdict

25. When it's too soon to say, the page says what's missing, and names any weekdays to listen on.
    One with noisy times gets a stretch from the first of them to the last, except on the first
    screen. When it's too close to call only because of unheard times, the page says so, and says if
    they were before the promise.
26. Figures are shown to the nearest minute, and the percentage is rounded against the yard. If a
    promise of no noise is broken, and its figure since would read 0 or a weekday is left out, the
    verdict's total is shown there instead, as "minutes of noise in all".
27. A note says which weekdays are left out, and of which figures. The first screen has it only for
    a cut that isn't too soon to judge.
28. Each week has a bar for all of its noise, and no week straddles the promise. The dashed line is
    the promised share of the figure before. A week is incomplete if fewer nights count than the
    promise has weekdays. With none, and no noise, it gets a question mark. On paper, each week
    stays whole on one page.
29. A broken promise of no noise lists its *breaches*, which are the episodes with covered minutes
    since, earliest first. Those minutes add up to the verdict's total. Each breach leads to its
    episode, and gives that episode's number for a reader on paper.
30. Any other noise in quiet hours since the promise began is given as noise that it doesn't cover.
    A summary takes that, and the breaches, from its own dates.

### How patterns are found

31. A *stretch* is one quarter of an hour, or two in a row within a night, each of which has had
    noise on that weekday. A week without noise in it counts against it if someone listened for 80%
    of any one of its quarters. It *recurs* if at least three weeks had noise in it, and no more
    count against it than had noise.
32. Stretches that recur and overlap make one *pattern*, and nothing else does. Two that only touch
    are listed apart, and the most frequent pattern comes first.
33. A pattern's counts are for its whole time. A week was heard if it had noise in that time, or
    someone was listening for 80% of it. The other weeks are unknown.

### How names are hidden

34. Neighbors are numbered from 1 by the start of each one's earliest counted entry, and someone
    with none gets no number. A tie is broken alphabetically, whatever the case or the browser's
    language, so Émile comes before Eve, and Flat 2 before Flat 10.
35. The numbers come from the whole diary, so summaries of different dates agree. The key has all of
    them, and is never printed. The introduction lists those with an entry on its dates, in order. A
    report's badge has just the number, in the same color for everyone.
36. The tick is kept in the page's address, as the dates are, so it survives a reload and Back.

### How files are merged

37. A merge takes in every new entry. If two copies disagree about a withdrawal, the one in which
    that entry has been withdrawn and restored more often stands, even if it's the older file.
38. Before merging, the page lists each of your entries that would be withdrawn or restored, with
    its neighbor, date, times and words, and counts those that the file words differently.
39. It offers, once each, the file's promises that differ from all of yours in some detail, and adds
    those that you tick. They start ticked only if you have no promise. The file's quiet hours are
    also taken only if they're ticked.

## Limits

### Limits that bear on a verdict

- Noise that nobody was home to hear before the promise can't be known. It isn't in the figure
  before, or among the noisy times. So the yard only gets the benefit of the doubt for times that
  had noise on some other night of that weekday.
- Noise can move to a time of night when nobody listens, and then the yard looks better than it is.
  That's so even if each report runs right up to the minute when its neighbor left.
- The figure before takes in all the diary's earlier weeks. So a second promise can be kept with no
  change since it was made, if older weeks were louder.
- The figure since is an average too. A yard that's back at its old noise can still read "kept so
  far" for some weeks, and only the bars show the relapse.
- The rounded figures can read 60 and 30 when half was just missed.
- Listening just when the page says to isn't enough for a night to count. It also has to be well
  heard, and that advice doesn't say so.
- A report has one kind, so report each kind that you hear. An alarm that's reported only as the
  engine under it doesn't count against a promise about alarms. The summary explains this, but the
  report's form doesn't.
- The quiet hours are the same every night, and a promise's hours are the same on each of its
  nights.

### Limits on patterns

- A habit that wanders by over half an hour, or across noon, can be missed. Scattered noise can look
  like a pattern by chance.
- A long pattern can show noise in fewer than half of the weeks that were heard, if different parts
  of it were heard in each.

### Limits on names

- Names aren't verified. Two people who both write "Sam" are one witness, and share a number.
- Hiding names doesn't touch what anyone wrote. A name or an address in the words of a report or a
  promise is still printed. The key warns of that, but doesn't say which reports to read.
- Pressing Summary in the menu clears the tick, even from a ticked summary.
- Numbers can change when an entry is added, withdrawn or restored, as when a merge brings in a
  newcomer's earlier entry. A key that wasn't written down is then gone.

### Limits on times and forms

- Times are those on the wall clock, so they read the same on every device. A report can't straddle
  a change of the clocks, even if it was timed. On those two nights a year, listening can be out by
  an hour, and the hour that's repeated is treated as one. So a noise that was timed from the second
  1:30 AM can be refused for a change that came before it.
- In the five minutes after noon, "I heard noise" on the new night's screen opens on the last five
  minutes, which start in the night before. The form names that night.
- What's typed in a form is lost if it's closed, as by Escape, or the page is reloaded. "Remove it"
  drops a promise and the yard's words. Neither asks first.

### Limits on saving and sharing

- The diary trusts its neighbors. Anyone can withdraw any entry, and a file can be edited by hand
  before you first see it. If it then says that an entry has been withdrawn and restored some four
  billion times, you can still restore the entry, but a copy with that count can undo what you do.
- A merge can't be undone, except by withdrawing each entry, or by erasing the diary and opening a
  backup. A diary that was begun with an entry has no name, so a merge doesn't warn that a file is
  for another street, and takes that street's name.
- A promise has no identity beyond its details. So if you change or remove one, a file that has the
  old one offers it again. If another tab changes or removes it while your form is open, saving adds
  yours as a new one.
- If the saved diary can't be read, the page warns of that until the next save, and can only get it
  back from a file. If a save fails, download the diary before reloading. If another tab then saves,
  the first can save nothing more, even when there's room, and a reload loses its unsaved entries.
- A page from before there could be several promises has to be reloaded to open a newer file. A tab
  that's been left open since then can also save over newer entries, with no warning from today's
  page and no way to get them back.

## What's proved, and what's only tested

The claims cover the working out, from the diary's entries to the values that a screen is given.
They hold for any dates of a summary, and for every input on which the code doesn't panic. **Nothing
that's drawn, worded, printed or stored is proved,** and nor is which entries, dates, hours, time
and promise a screen passes to the rules, or the reading of saved diaries and files, old or new.

- **Nights and episodes (rules 1 to 4, 16 and 17).** It's proved that the dates and the counted
  entries are as described, that each night has just its own minutes and the right label, and that
  each report is in exactly one episode, unchanged. No entry is ever changed or lost, and the
  episodes add up to the total. The counts of nights, reports, neighbors and withdrawals are only
  tested.
- **A verdict (5 to 8, and 18 to 24).** Rules 5 to 8 are proved. So are the noisy times, the nights
  that count, the figures and the verdict, and that a promise covers just the kinds and nights that
  were ticked. Promises are proved to be in order, and changing or removing one loses none that
  differs from it. The form's hours and refusals, and each goal's label, are only tested.
- **What's shown with it (25 to 30).** It's proved that the reason for waiting or for doubt is true.
  Also proved are the stretch to listen in, the rounding, the total that replaces a figure, each
  week's minutes, the breaches and the noise that isn't covered. The note, the dashed line, the mark
  on an incomplete week, and when breaches show and where they lead are only tested.
- **Patterns (9, and 31 to 33).** These rules are proved, and so are the counts on the map of the
  week. A pattern's usual kind of noise is only tested.
- **Names (12, 13, and 34 to 36).** It's proved that two entries have the same number just when
  their names match, that the numbers are in order with none skipped, and that the key is true. The
  rest is only tested, including which spellings match, the alphabet's order, and that hiding names
  hides them and changes nothing else.
- **Merging (10, 11, and 37 to 39).** These rules are proved, and so is that a merge invents no
  entry or withdrawal, and that it only undoes a change if the other copy has had more, or that
  count of four billion. The order of its lists, what starts ticked, and passing changes on through
  a third neighbor are only tested.
- **The forms (14 and 15).** It's proved that times are accepted just when they're complete and rule
  15 allows them, and are kept as typed, and that the date that's worked out for a time is in the
  form's night. When a form uses that date, its refusal at a change of the clocks, and that it saves
  the name, kind and words are only tested.

It's also proved that the diary is only erased after a yes. That erasing leaves no copy behind is
only tested, and so is the stopwatch. An entry's dates and length, the quiet hours and what a
promise covers are checked whenever one is made or read from a file.

Page tests read back small streets whose answers were worked out by hand. They also try mistakes in
the forms, two tabs, two browsers, damaged files, full storage, the keyboard, a phone's width,
random clicks and two years of entries. A promise's findings and the patterns are compared with
slow, plain models on random diaries.

`stet test --scripts` also runs the print test, test/print.mjs, which takes about a minute. It saves
summaries of up to four and a half years as PDFs, on US Letter and A4, and checks that no week of
the chart is split. The rest of the printed layout has only been looked at. It needs Node and, like
some page tests, Chromium, which has to be on the PATH as `chromium` or named by CHROME_PATH. As
root, it starts Chromium without its sandbox.

## Where things are

In site/src, state.stet holds the saved diary, screens/ has a file for each address, and parts/ has
what those are built from. words.stet, promise_words.stet and verdict_words.stet put the findings
into words. rules/ has the rules and their claims, with no vars or views. Its .stet files are these:

| Subject | Code, with its claims | Only proofs, which never run |
|-|-|-|
| Time | clock, timeline | |
| Entries and sharing | diary, drafts, street | swapping (rule 10) |
| Who's who | names, numbering | |
| Nights and episodes | nights, episodes, survey | |
| Patterns | slots, patterns | far_reports (rule 9) |
| What a promise covers | cover, uncovered, breaches | other_noise (rule 5) |
| Its verdict | promise, noisy_times, periods, typical_week, averages | unchanged_yard (rule 6); missed_times (rule 7), which uses filling_in and standing_times; night_totals, which ties the totals to their nights |
| Its figures and chart | figures, change, weeks | |

A module's tests are in the .tests file beside it, and those that span several screens are at the
top of site/src. Before you write a helper, look in page_steps.tests for a page's steps and readers,
rules/samples.tests for entries and streets, mill_lane.tests and tuesday_yard.tests for two worked
diaries, and rules/drawn.tests for random ones. The slow models are the two _model.tests files in
rules/. They and the spec functions repeat the code on purpose, so never merge them with it.

At the project's top, proofs/ has what the prover found by long searches, and saved/ records the
layouts of saved diaries. Stet writes both.

The page uses Stet's look, data_table, dialog, toasts, tabs, tooltips, list_keys, combobox, uploads,
avatar and icons. It leaves some where they don't fit:

- data_table isn't used for the strips, the map of the week or the calendar, which are drawings. Nor
  is it for the episodes and a merge's changes, which are quotes to read or print whole, or for the
  breaches and the key, which are short lists in one fixed order.
- The list from uploads isn't used, since no file is sent anywhere.
- A promise's kinds and nights are checkboxes and not a MultiSelect, since there are only seven of
  each and all should be in sight.
- A hidden name's badge isn't an Avatar, whose initials would be the same for Neighbor 1 and
  Neighbor 10.
