# Neighborhood Noise Diary

A diary for people who live beside a loading yard. It merges their reports into episodes, measures
the noise in quiet hours, finds its weekly pattern, and says whether the yard has kept its promises.
It's a web page with no server, written in Stet. Stet's pages are experimental, and this one has
only been tried in Chromium.

    stet run --watch    # serves it at http://127.0.0.1:8080, with Node 22.15 or later
    stet test           # with --scripts, it also prints long summaries in Chromium
    stet prove
    stet release        # writes site/dist, for a host that serves index.html at every address

## Using it

The page opens on a made-up street. **Start your own diary** replaces that.

- **I heard noise** adds a report, and **Time it now** times one to write up later.
- **I was home** says when you could have heard something, for up to 31 nights at once. Both forms
  spell out the times, and name the night in which the entry starts, or the first and last of several.
- **Nights**, **Patterns** and **Promise** show the findings, and the last is where promises are
  recorded. Patterns can be split at any promise's first night. **Summary** puts the findings in a
  dated document, with every original report, to print or save as a PDF.
- **Hide neighbors' names**, beside the summary's dates, makes it say "Neighbor 1", "Neighbor 2" and
  so on instead. Tick it before you print a summary for the yard. A key then shows who's who, and is
  never printed. Numbers can change when an entry is added, withdrawn or restored, so write down the
  key for each summary that you send. Reports are still quoted word for word, so read them for names.
- **Entries** is where a mistake is withdrawn. It stays on record, and can be restored. A summary
  says how many were withdrawn.
- **Share** downloads the diary as a file, and merges a neighbor's. The diary is kept only in your
  browser, so that file is also your backup.

## The rules

The brief's three rules come first.

1. **A minute of noise counts once,** however many people report it. Reports that overlap or touch
   make one episode.
2. **A night that nobody heard is never quiet.** A night runs from noon to noon. It's *well heard*
   if someone was listening for 80% of its quiet hours, and quiet only if no noise was reported in
   them either. A report counts as listening for its own minutes.
3. **Every episode keeps its reports, word for word.** No entry can be edited, even by a
   neighbor's file.
4. **Each promise is judged alone, by the minutes of noise that it covers in a typical week,** as
   the next sections explain. Its verdict and figures never depend on another promise, or on noise
   that it doesn't cover, except that whoever reported that was listening. Once any of the noise
   that it covers has been reported, a yard that makes it at the same minutes every week is never
   said to have kept it, so long as you report what you hear. A promise that's called kept would
   still be kept if the noisy times that were missed, on nights since that count, had all been noise.
   A cut that's called not kept would still be so if those on nights before that count had been.
5. **A pattern is noise that comes back at the same time on the same weekday,** as "How patterns are
   found" explains. Whether a quarter of an hour is in one never depends on reports more than half
   an hour from it.
6. **Nothing counts before it has happened.** The forms also refuse what's over a year old. A night
   is "Still to come" until its quiet hours are over, or an entry reaches into them. It's left out
   of the unknown nights, a pattern's unknown weeks, and a promise's nights and weeks, where
   that promise's hours decide it. Its episodes still show, and can be part of a pattern.
7. **Neighbors who swap files end up with the same entries and withdrawals.** If two copies
   disagree, the one in which that entry has been withdrawn and restored more often stands, even if
   it's the older file. So before merging, the page lists each of your entries that would be
   withdrawn or restored, with its neighbor, date, times and words.
8. **A merge never changes or removes one of your promises.** It offers each of the file's that
   differs from all of yours in some detail, and adds those that you tick. They start ticked only if
   you have no promise. One that's in the file twice is offered once.
9. **Within a summary, each neighbor has one number, and no two share one.** "How names are hidden"
   says who gets which.
10. **Hiding names changes no figure, verdict, pattern or breach, and nothing that's saved.** The
    street's name stays, and the other screens and the file that you share keep the real names.
11. **Changing only a starting time never moves an entry off the night that its form was opened
    for.** The date moves to match, until you change it yourself. That holds for "I was home", and
    for "I heard noise" on a night's screen. Elsewhere a report isn't for any one night, and its date
    stays as it is.
12. **One neighbor is one witness, however their name was typed.** Wherever neighbors are counted,
    listed or numbered, two spellings are one neighbor if they differ just in capitals, in spaces at
    the ends, in how an accent was typed, or in the apostrophes ' ‘ ’ and ʼ. Any run of spaces,
    including no-break ones and tabs, is one space. Any other difference makes two. A list gives the
    first spelling that it meets, and each entry keeps its own.

## How names are hidden

- Neighbors are numbered by the start of each one's earliest entry that's counted, whether it's a
  report or time at home. Someone with no entry that's counted gets no number.
- Spellings that rule 12 takes for one neighbor share a number.
- A tie is broken alphabetically, ignoring case, and in the same way whatever the browser's language.
  Émile comes before Eve, and Flat 2 before Flat 10.
- The numbers come from the whole diary, so summaries of different dates agree. The key has all of
  them, and the introduction lists those with an entry on its dates, in order of number.
- The badge beside a report has just the number, in the same color for everyone.
- The tick is kept in the page's address, as the dates are. So it survives a reload and Back, and
  starts unticked when you open Summary from the menu.

## What a promise covers

A diary can have any number of promises. Each has a first night, a goal and the yard's words, and
covers:

- **One or more kinds of noise.** A report of another kind is only listening. A minute with a report
  of any covered kind counts once.
- **The nights of one or more weekdays.** Sunday morning belongs to Saturday night. Only the diary's
  nights of those weekdays are judged, counted or asked for.
- **The quiet hours, or hours of its own.** The first follow any change to the quiet hours. Its own
  may lie outside them, but can't run through noon.

By default it covers all noise in quiet hours on every night, and so does the promise in a diary or
a file from before there could be several. The totals, the nights' labels, the episodes and the
patterns always go by all noise and the quiet hours.

Promises are shown in order of first night, and then as they were recorded. Each one's findings also
give:

- **The noise that it doesn't cover,** if there's any. That's each noisy minute of the quiet hours,
  from its first night on, that isn't a minute of noise for this promise.
- **Its breaches,** if it's a promise of no noise and is broken. They're the episodes with covered
  minutes since, earliest first, and those minutes add up to the verdict's total. Each leads to the
  whole episode, and in a summary it gives the episode's number, for a reader on paper.

A summary of some dates takes both from its own dates.

## How a promise is judged

All noise here is noise that the promise covers, and the weekdays are its own. Its hours stand in
for the quiet hours, also in whether a night is well heard or still to come.

- A night before the promise *counts* if it's well heard. A night since also needs someone listening
  for 80% of its weekday's *noisy times*, which are the clock minutes that had noise on any night of
  that weekday before the promise. For a promise of no noise, all of them have to be heard.
- Each side's figure is its **minutes of noise in a typical week**: each weekday's average over its
  nights that count, added up. A weekday with no night that counts before is left out of both. A
  figure with no nights in it is unknown, and then so is the change.
- A broken promise of no noise never shows 0 as its figure since. If that would read 0, or a weekday
  is left out, the verdict's total is shown there instead, as **minutes of noise in all**. Such
  weekdays are then only left out of the figure before, and the note says so.
- It takes as many nights that count on each side as it has weekdays, but at least three. A promise
  of no noise needs none before, and any noise breaks it.
- Otherwise, if a weekday has noisy times and no night that counts since, it's too soon to say. The
  figure since is unknown, and the page says when to listen: one stretch for each such weekday, from
  the start of its noisy times to their end. The first screen names just the weekdays.
- Noise that's left out of the figures is tried both ways. First all such noise since is added to
  its weekday's minutes, and then instead all such noise before. No nights are added, but a weekday
  with none that count is taken to have one. Each try also adds, as noise, each minute of the noisy
  times that nobody heard on a night that counts: since the promise in the first, and before it in
  the second. The figures never include those.
- A cut is kept if the first try meets the goal, not kept if the second doesn't, and otherwise too
  close to call. If only the unheard minutes stop the first try from meeting it, the page says that
  part of the noisy times went unheard. If only they let the second try meet it, the page says that
  part of the noisy times went unheard before the promise.
- A promise that would be kept is too soon to say until each of its weekdays has a night that
  counts since. The figure since is then unknown, and the page names those weekdays. Other verdicts
  don't wait for this.
- The verdict uses exact figures, and a tie keeps the promise. The figures are shown to the nearest
  minute, and the percentage is rounded against the yard.
- A week's bar is all of its noise, and the dashed line is the promised share of the figure before.
  A week is incomplete if fewer nights count than the promise has weekdays. With none, and no noise,
  it gets a question mark. On paper, each week's bar, number, dashed line, date and "incomplete" stay
  together on one page.
- A summary of part of the diary takes its figures from its own dates, but its noisy times from
  every night before the promise. If all the diary's noise is since the promise and outside those
  dates, the times of that noise are used, so that choosing dates can't hide it. Such a summary
  says that its verdict is for those dates alone, and gives the whole diary's too.

## How patterns are found

- A *stretch* is one quarter of an hour, or two in a row within a night, each of which has had noise
  on that weekday. Each stretch is judged alone.
- A week without noise in it counts against it if someone listened for 80% of any one of its
  quarters. It *recurs* if at least three weeks had noise in it, and no more count against it than
  had noise.
- Stretches that recur and overlap make one pattern, and nothing else does. Two that only touch are
  listed apart.
- The counts beside a pattern are for its whole time. A week was *heard* if it had noise in that
  time, or someone was listening for 80% of it. The other weeks are unknown.

## What's proved

The claims are in site/src/rules, and hold for every input on which the code doesn't panic. They
cover the working out, from the diary's entries to the values that a screen is given. **Nothing that's
drawn, printed or stored is proved.** What's said of a finding holds for any dates of a summary too.

**Nights and episodes** (survey.stet)

- The diary's dates take in every entry that's counted, and run on to the last night whose quiet
  hours are over. A summary has just the nights that were chosen from those, with none skipped.
- A minute counts once. A night's noise is exactly the minutes of its quiet hours that some report
  covers, and its listening is those that any entry covers.
- A night that's called quiet was heard for at least 80% of its quiet hours, and had no report in
  them.
- A night is called "Still to come" just when its quiet hours aren't over and no entry reaches into
  them, and "Nobody listening" only once they're over.
- Each report is in exactly one episode, unchanged. An episode lasts just the minutes that its
  reports cover, and no two episodes touch. A summary has every episode that reaches into its dates,
  whole, and no other.
- Each episode's minutes in quiet hours are exact. Those on a summary's dates add up to its total.

**What a promise covers** (cover.stet, other_noise.stet, uncovered.stet, breaches.stet)

- A promise is judged only on its own weekdays and hours, by reports of its own kinds. Every entry
  counts as listening.
- Noise that a promise doesn't cover never changes its verdict, figures or weeks, except that whoever
  reported it was listening. The rule is never given another promise.
- The minutes of noise that it doesn't cover are exact.
- Its breaches are just the episodes with covered noise since it began, in order. Each has just its
  covered minutes, and they add up to the verdict's total.

**A promise's verdict** (promise.stet, figures.stet, change.stet, missed_times.stet,
missed_before.stet, unchanged_yard.stet)

"How a promise is judged" explains the noisy times, the nights that count and the two tries.

- A promise that's called kept would still be kept if every noisy time that was missed, on the
  nights since that count, had been noise.
- A promise that's called not kept would still be so if every noisy time that was missed, on the
  nights before that count, had been noise.
- A yard that makes its covered noise at the very same minutes every week is never said to have kept
  the promise. That needs some of the noise to have been reported, and whoever is home to report it
  every time. Noise that shifts to when nobody listens can pass.
- The noisy times, and the nights that count, are just as described. A promise is only called kept
  if enough nights count, including one since on each of its weekdays.
- When it's too soon to say, the reason is true. Only a promise that would be kept waits for a
  weekday without noisy times. A weekday's time to listen runs from the first of its noisy times to
  the last.
- Each figure for a typical week is the exact sum of its weekdays' averages, rounded to the nearest
  minute, and is unknown just when the rules say so. Every total has just its own nights.
- The verdict's total takes the place of the figure since just when the rules say so, and a broken
  promise of no noise never has 0 there.
- The weeks are in order, and none straddles the promise. Each night that's judged is in one. A week
  in which no night counts is never given a bar of zero.
- A cut is called kept or not kept just as the two tries say, with no rounding. Unheard times since
  are blamed just when the first try would meet the goal without them, and those before just when the
  second only meets it with them.
- A promise of no noise is called broken just when the nights judged have had some since.
- The percentage never shows a broken cut as reached, however near the miss, or a kept one as falling
  short. The rounded figures can still read 60 and 30 when half was just missed.

**Patterns** (patterns.stet, slots.stet, far_reports.stet)

- Each pattern begins and ends just where "How patterns are found" says, and none is missed. No two
  overlap, and the most frequent comes first.
- A pattern's noisy nights, and its counts of quiet and unknown ones, are exact. So are those of
  each hour on the map of the week.
- Whether a quarter of an hour is in a pattern depends only on that weekday's noise and listening
  within half an hour of it.

**The numbers for hidden names** (numbering.stet)

That the names themselves stay out of a summary is only tested.

- Just the names that have an entry get a number. Two entries have the same number just when their
  names match. Which spellings match is only tested.
- The numbers run from 1 with none skipped, in order of each neighbor's earliest entry and then
  alphabetically. The key gives each number's own name, spelled as in one of their entries.

**Entries and sharing** (diary.stet, street.stet, swapping.stet, drafts.stet)

- Adding, withdrawing, restoring and merging never change or lose an entry that's already there. A
  merge takes in every entry that's new, and invents none.
- The entries that are counted are just those that have happened and aren't withdrawn, once each.
- A withdrawal or a restoring survives a merge in either direction, unless the other copy has had
  more changes to that entry. Limits has one exception, for a file that was edited by hand. If both
  copies agree on whether an entry is withdrawn, a merge leaves it so.
- Two neighbors who swap files, and open the same other ones, end up with the same entries and
  withdrawals, in whatever order and however often they open them. An entry can only read
  differently if two of the files already disagreed about it.
- Before a merge, the lists of your entries that it withdraws and restores are exact, and so is the
  count of those that it finds reworded. The file's quiet hours are taken just when that's chosen.
- A merge leaves each of your promises as it is, in its place. It offers just those of the file's
  that you don't have, once each, and adds just the ones that are chosen.
- Promises are listed by first night, and then as recorded. Changing or removing one loses no promise
  that differs from it. A promise that the form accepts covers just the kinds and nights that were
  ticked.
- The times of a report, or of a stay at home, are accepted just when they're complete, of an allowed
  length, over and no more than 366 days old. They're kept as typed. A report is also refused if the
  clocks changed during it, and that's only tested.
- The date that's worked out for a starting time puts it in the form's night. When a form uses that
  date is only tested.
- The Erase button only erases after a yes. That claim is in site/src/app.stet.

## What's only tested

- Which entries, dates, hours, time and promise each screen passes to the rules, and the saving and
  reading of files and storage, including those from before there could be several promises.
- Everything that's drawn or put into words, including the heights of the bars, the dashed line,
  the mark on an incomplete week, and the counts of nights, reports, neighbors and withdrawals.
- That a form saves the name, kind and words that were typed. Also a promise's hours, and what its
  form refuses.
- When breaches are shown and where each leads, and a pattern's usual kind of noise.
- The order of a merge's lists, which of its promises start ticked, and passing changes on through a
  third neighbor.
- That a summary with hidden names numbers the whole diary's counted entries, shows no neighbor's
  name outside the key and what was written, and doesn't print the key.
- That hiding names changes no finding and nothing that's saved. The findings are worked out from the
  real entries either way, and a number only takes a name's place as it's drawn.
- The stopwatch, and that erasing leaves no copy behind.
- That each goal's label matches its percentage.
- Which spellings of a name match, that every count and list of neighbors goes by that, and the
  names' alphabetical order.

Page tests read those back from small streets whose answers were worked out by hand. They also try
mistakes in the forms, two tabs at once, two browsers that swap files, damaged files, full storage,
changes of the clocks, the map's keys, a phone's width, random clicks and two years of entries. A
promise's verdict, figures, bars, breaches and uncovered noise, and the patterns, are also compared
with slow, plain versions of their rules, on random diaries.

test/print.mjs saves summaries of up to four and a half years as PDFs, on US Letter and A4, and checks
that no week of the chart is split between pages. The rest of the printed layout has only been looked
at.

An entry's dates and length, the quiet hours and what a promise covers are checked at run time,
whenever one is made or read from a file.

## Limits

- Noise that nobody was home to hear before the promise can't be known. It isn't in the figure
  before, and its times aren't among the noisy times. So the yard only gets the benefit of the doubt
  for times that had noise on some other night of that weekday.
- Noise can move to a time of night when nobody listens, and then the yard looks better than it is.
  That's so even if each report runs right up to the minute when its neighbor left.
- A promise's figure before takes in all the diary's earlier weeks. So a second promise can be kept
  with no change since it was made, if older weeks were louder.
- The figure since is an average too. A yard that's back at its old noise can still read "kept so
  far" for some weeks, and only the bars show the relapse.
- Listening just when the page says to isn't enough for a night to count. It also has to be well
  heard, and that advice doesn't say so.
- A habit that wanders by over half an hour, or across noon, can be missed. Scattered noise can look
  like a pattern by chance.
- A pattern is found from its stretches, but counted over its whole time. So a long one can show
  noise in fewer than half of the weeks that were heard, if different parts were heard in each.
- The diary trusts its neighbors. Names aren't verified, anyone can withdraw any entry, and a file
  can be edited by hand before you first see it. If it's edited to say that an entry has been
  withdrawn and restored some four billion times, you can still restore the entry, but a copy that
  has that count can undo what you do to it afterward.
- Times are those on the wall clock, so they read the same on every device. A report can't straddle
  a change of the clocks, even if it was timed. On those two nights a year, listening can be out by
  an hour, and the hour that's repeated is treated as one. So a noise that was timed from the second
  1:30 AM can be refused for a change of the clocks that came before it.
- In the five minutes after noon, "I heard noise" on the new night's screen opens on the last five
  minutes, which start in the night before. The form names that night.
- If the saved diary can't be read, the page warns of that until the next save, and can only get it
  back from a file. If a save fails, download the diary before reloading. If another tab then saves,
  the first can save nothing more, even when there's room, and a reload loses its unsaved entries.
- A promise has no identity beyond its details. So if you change or remove one, a neighbor's file
  that has the old one offers it again. If another tab changes or removes it while your form is
  open, saving adds yours as a new one.
- A neighbor whose page is from before there could be several promises has to reload it to open a
  newer file. A tab that's been left open since then can also save over newer entries. Today's page
  gives no warning of that, and no screen can get them back.
- A diary that was begun with an entry has no name. A merge then doesn't warn that a file is for
  another street, and takes that street's name. A merge can't be undone, except by withdrawing each
  entry, or by erasing the diary and opening a backup.
- What's typed in a form is lost if it's closed, as by Escape, or the page is reloaded, before it's
  added. "Remove it" drops a promise and the yard's words. Neither asks first. An older file offers
  that promise again, ticked if you have no other.
- A report has one kind, so neighbors have to report each kind that they hear. An alarm that's heard
  over an engine, and reported only as the engine, doesn't count against a promise about alarms.
  The summary explains this, but the report's form doesn't.
- A neighbor is known only by their name, so two people who both write "Sam" are one witness, and
  share a number.
- Hiding names doesn't touch what anyone wrote, because of rule 3. A name or an address in a report's
  words, or in a promise's, is still printed, and the page says so beside the key. It doesn't say which
  reports to read. Pressing Summary in the menu clears the tick, even from a ticked summary.
- Hidden names' numbers can differ between two summaries, as when a merge brings in a newcomer's
  earlier entry. A key that wasn't written down is then gone.
- The quiet hours are the same every night, and a promise's hours are the same on each of its nights.

## The code

site/src/rules has the rules, with no vars or views. state.stet holds the saved diary, screens/ has
a file for each address, and parts/ has what those are built from.

The page uses Stet's look, data_table, dialog, toasts, tabs, tooltips, list_keys, combobox, uploads,
avatar and icons. The strips, the map of the week and the calendar are drawings, so they don't use
data_table. Nor do the summary's episodes, which have to print whole with their quotes, a promise's
breaches, which are links in one fixed order, the key to hidden names, which is a line or two beside
its tick, or the entries that a merge would change, which are quotes to read in a dialog. The list
from uploads is left out, since no file is sent anywhere. A promise's kinds and nights are plain
checkboxes and not combobox's MultiSelect, since there are only seven of each and all should be in
sight. A hidden name's badge has the look's avatar class but isn't an Avatar, whose initials would be
the same for Neighbor 1 and Neighbor 10.
