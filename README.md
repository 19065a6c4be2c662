# May This Footage Be Deleted

A retention interview for an airport's media archive. Answer five questions about a recording, and
the page says which stretches to keep, hold or delete, until when, when to look again, and why. It
does the same for the finished films that were edited from it, and adds up a whole shelf of
recordings that share projects, disputes and films.

It's a web page with no server, written in Stet. Stet's pages are experimental, and this one has
been tried only in Chromium. The policy and the sample tape are made up, and nothing here is legal
advice. The page never opens or deletes any footage.

    stet run --watch    # serves it at http://127.0.0.1:8080, and needs Node 22.15 or later
    stet prove          # proves the claims
    stet test           # runs the tests, some of them in Chromium
    stet release        # writes the site to site/dist

## Using it

It opens on a sample tape. Change any answer, or press **New recording**.

- **The shelf** lists every recording, ten to a page, with its verdict, times, space freed and next
  review. A row opens its recording. The totals and the shelf's CSV cover every page.
- **The interview** asks when it was recorded, what each stretch shows, when related projects
  closed, whether a dispute is pending, and which finished films use it. Each of those three lists
  can also pick an entry from another recording.
- **The board** draws each range as a tower, as tall as its keep-until date. A tower that ends below
  today's line may go. Drag across the chart to see every clock on one second, and drag the handles
  on the film strip to move a cut. On both, a hold is drawn at least 6 pixels wide and a kept range
  14, so a short one looks longer than its timecodes say. Holds are drawn over kept ranges, and
  those over deletable ones. Today's line passes behind a tower's name.
- **Look ahead** moves the board to a later day. It assumes that planned events happen on time. The
  tables, the cut list and the CSVs always give today's advice, and a forecast is never printed.
- **The tables** give each range's advice, review date and governing reason, to download or print.
  A range stops just before its second timecode, as the page and the CSV's heading say. The policy
  is under them, and its periods can be changed.
- **The cut list** is under the table of ranges. It joins the open recording's Delete rows and puts
  their ends on ten-second marks, so its total can be less than the board's. It's printed with the
  tables, and has its own CSV.

The browser keeps the shelf, which all its tabs share. Each tab has its own recording open, also
after a reload, and moves to the first if another tab removes that one. A change is refused, with a
notice, if another tab has saved answers for it that this one hasn't yet shown. Another tab's save
also ends this one's Undo. **Save answers** puts the shelf in a file, with its periods.

Chromium has room for some 3,400 recordings like the sample. When it's full, a notice stays up, and
changes are kept in the tab until a save works. If another tab saves meanwhile, this one can't save
again until it's reloaded, so use Save answers first.

A file of answers can have up to 50 MB, which is more than a browser can keep. Longer answers get a
notice in place of a file, so whatever is saved opens.

## Limits

- **A time with one colon is minutes and seconds.** `1:06` is 0:01:06, and not an hour and six minutes.
- **Dragging a handle, or taking a film off one recording, can free footage without asking.** Undo
  restores it.
- **A killed or full browser can lose a new hold.** A killed one may lose up to a minute of saves, so
  check the latest answers after a crash. A full one warns only in that tab, until it's reloaded.
- **A removed recording's number can be used again,** so an old cut list for "Tape 12 (#2)" may be for
  another tape than the one that has that name now.
- **A very long title can stop the browser from writing downloads,** with no notice. That has been
  seen at 230 letters, or 78 Japanese characters. Shorten the title, and download again.
- **A length that was too long can't always be typed back,** since the added time has become a
  stretch. Undo works.
- **A refused time's notice keeps its old time** after the slider or Undo moves the range.
- **When another tab presses Pending, this one's Settled stays pressed,** with no date.
- **If another tab removes the open recording, there's no notice.**
- **If answers turn unreadable under an open tab, it keeps its own,** but calls them the sample.
- **Clicking the edge of a widened hold can select a second outside it.**
- **A held film's bar goes by its own clock,** so it can look expired.

## Speed

`stet build && python3 slow/time_shelf.py` times each kind of change seven times in headless
Chromium, from the event to the next frame. These are from a 4-core Linux machine, and no phone was
timed. Each cell has the median and then the worst, in milliseconds.

| Copies of the sample | A title | A period | A date | Adding one | Undo | Opening one |
|-|-|-|-|-|-|-|
| 300, sharing nothing | 36, 95 | 49, 76 | 53, 88 | 45, 74 | 41, 59 | 25, 29 |
| 300, sharing every entry | 51, 64 | 59, 79 | 45, 100 | 45, 61 | 42, 62 | 26, 32 |
| 3,000, sharing nothing | 244, 459 | 262, 542 | 271, 392 | 289, 403 | 244, 339 | 27, 30 |
| 3,000, sharing every entry | 682, 918 | 628, 985 | 710, 788 | 585, 699 | 600, 676 | 111, 116 |

With 300, the page loads in 0.3 s and keeps 448 KB in the browser. Saving a file, opening it or
making the CSV takes under 0.2 s, and all 200 steps of Undo bring its memory to 90 MB.

A recording with 2,000 cuts in its cut list loads in about 5 s. One with 18,000, the most there can
be, takes two minutes, and its cut list then downloads in 0.1 s.

## The rules

From the brief:

1. Where keeping periods overlap, the latest date wins.
2. A clock that hasn't started never expires.
3. Nothing under a hold is marked for deletion.
4. Kept and deletable ranges account for every second exactly once. Held ranges count as kept.

From the owner, since deleting can't be undone:

5. **A held film keeps its source.** No second that it uses is marked for deletion. One that no
   pending dispute covers says Keep, No end date, is reviewed when the film's hold is, and has a
   reason that names the film and the dispute. If another reason has no end date, either may govern.
   This isn't itself a hold, and doesn't pass to another film that uses those seconds. It ends on
   the day that the film's hold ends, also when looking ahead.
6. **Moving a cut takes no second from any project, dispute or film,** whether or not it has ended.
   The seconds that leave a ticked stretch become an exact range, which the archivist can remove.
7. **The periods are the archive's.** None changes unless the archivist edits it, restores it or
   chooses a file's, or undoes or redoes one of those. If a file's periods differ, the page lists
   the differences and offers Keep my periods, Use the file's periods and Cancel. The first two both
   open the file, as one step of Undo. The sample is still the sample, whatever the periods are.
8. **A file is refused if a tick in it names no project, dispute or film,** as any damaged file is.
9. **Answers in the browser that can't be read are offered as a download,** exactly as it had them.
   The offer stays through changes and reloads, until the archivist discards them and confirms it.

From the owner, for a shelf of recordings:

10. **The shelf has one set of periods, and at least one recording.** Answers from before there was a
    shelf are its first. New recording and Load the sample add one and open it. An untouched sample
    or blank that's alone gives way to whatever is added.
11. **An entry is shared only by picking it,** never because names or ids match. It has one name and
    one date everywhere. Each recording has its own ticks and ranges, and is covered whole until the
    entry names footage there. No clock on a recording starts before that recording was made.
    Removing an entry takes it off that recording only.
12. **A film is kept by its footage on all its recordings,** and has the same advice and keep-until
    date on each. One held second anywhere holds it, and rule 5 then keeps its source on all of them.
    Its source is also kept while another of its recordings has an incomplete list of disputes: Keep,
    No end date, reviewed on 1 January. Neither is a hold, or passes to another film. A reason that
    comes from another recording names it.
13. **Adding or removing a recording changes no other's advice,** unless a file's periods are chosen.
    Removing takes a yes, and is refused, naming the film, while the recording shares one. Removing
    the last leaves a blank.
14. **A file has the whole shelf,** and gives the same advice under the same periods. An old file is
    one recording. Over answers of the archivist's own, opening asks whether to add or replace, and
    then about the periods, all as one step of Undo. Added recordings share only with each other.
15. **The shelf's table is always as of today.** The most space freed comes first and unknown sizes
    last, or else the soonest review first. Ties go in the order added. Equal titles are told apart
    wherever they appear.
16. **Undo covers the whole shelf,** and opens the recording that it changes. Opening one isn't a
    step. No tab erases another's changes. A full browser gets a notice, and loses nothing saved.

From the owner, for the cut list, where a cut is footage to remove and not the edge of a stretch:

17. **Delete rows that touch make one cut,** whatever their dates and reasons. Cuts are numbered from
    1 in the recording's order, never overlap, and stop just before their ends.
18. **Every cut starts and ends on a mark.** There's one every ten seconds, and one at the
    recording's end. A cut never takes a kept or held second, so its ends go inward, each to the
    nearest mark inside it. Around a hold on 0:02:07–0:04:13, the cuts stop at 0:02:00 and start at
    0:04:20. A cut that's left with no length is dropped.
19. **The cut list is always as of today,** and is the same on the page, on paper and in its CSV. It
    gives its own total and space freed. With no cuts, it says so and offers no download. Everything
    else keeps its exact timecodes and totals.

From the owner, for entering answers:

20. **Scrolling never changes an answer.** A finger's first 16 pixels decide what it does. If they go
    further sideways than up or down, it drags the slider or handle until it lifts. Otherwise it
    scrolls, wherever it started, and moves nothing, not even the playhead or Look ahead. A tap
    still sets a slider, unless it stops a moving page. A drag that's interrupted is put back.
21. **A time is either used, or reported.** However its field is left, a notice names the field and
    the time that it still has, and stays until it's dismissed or that field takes a time. "Subject
    changes at" is used only by Enter or Cut there, so leaving it in any other way gets the notice.
    Closing or reloading the page loses a time that's still being typed.
22. **Every field follows another tab's change,** even while it has the cursor. What was half typed
    there gives way, with the notice if it was a time.

From the owner, for paper:

23. **Every table prints whole** on portrait A4 and Letter, whatever the names and titles. Long ones
    wrap and lose no letters, and no timecode is split.

Where they're silent, the page leans toward keeping:

- Nothing may go until the recording has a date, and the lists of projects, disputes and films have
  each been called complete. A stretch is kept until someone says what it shows.
- What follows a new cut is unidentified, and so is added time. So are two stretches that are joined
  although their subjects or dates differ.
- A project, dispute or film covers the whole recording until it names some footage. A ticked
  stretch follows its cuts when they're moved, and an exact range stays where it is.
- Cutting, joining and lengthening let nothing go. Moving a cut can, since it says that some seconds
  have the other stretch's subject.
- An event in the future starts no clock until its day. One from before the recording counts from
  the recording. A date with a year before 1900 counts as no date, whether it's typed or in a file.
- The keep-until day is itself kept. A clock that starts on 29 February ends on the 28th, unless it
  ends in a leap year.
- A film is kept by its own clock, and by every clock and hold on the footage in it, apart from those
  of other films. One held second holds the whole film.
- A running clock is reviewed the day after it ends. A hold is reviewed on the first day of each
  quarter, and an unstarted clock on 1 January. Either is reviewed on its event's day if that comes
  sooner. The board's next review is the first of any range or film.
- If several disputes hold a film, its row and its source both go by the first that's listed. The
  source is kept until the last of them ends.
- A file is refused if it has a range past the end of the recording, or a field that's unknown or
  repeated.
- Answers that are already in the browser are still read if they have a tick that names nothing. It
  counts for nothing, and is left out of their file.
- The browser keeps a spare copy of the periods at each change. If its answers can't be read, the
  sample is shown with those.

And on the shelf:

- Each recording has a number, which shows only after a title that another has too, as in
  "Tape 12 (#3)". Titles that differ only in capitals or spacing count as equal. Whatever Unicode
  calls white space counts as a space, and titles are saved as typed. Other characters that look
  alike still differ, such as a Latin and a Cyrillic "a", or a zero-width space between words.
- If reasons on several recordings keep a film equally long, each recording gives its own, or else
  the one from the recording that was added first.
- A recording with no review to come is last when sorting by review. The shelf's CSV is in the order
  added. The shelf isn't printed.
- Undoing a change of periods leaves the same recording open.
- A file is refused if a recording lists an entry that's missing or lists one twice, or if an entry
  is on no recording.

## What's proved

These hold for any answers, any periods in the policy and any day. They're about what the rules work
out. That your answers reach the rules as you gave them, and that the results are worded, drawn,
printed and downloaded rightly, is only tested. Few of the claims rule out a panic, which would show
no advice.

The claims are in site/src/rules/. outcome.stet says what the advice has to be, and cut_list.stet
what the cuts have to be. promises.stet, change_promises.stet, report_promises.stet and shelf_promises.stet
have the claims about harm.

**The advice**

- Every second of the recording is in exactly one range, and the times to keep, hold and delete add
  up to its length.
- A second is on hold exactly when a pending dispute covers it. It's marked for deletion exactly
  when all three lists are complete, no held film uses it, no other recording keeps it (see below),
  and its subject's clock and those of all its projects, disputes and films have run out, each
  counted from its own event.
- So footage isn't marked for deletion while the recording has no date, its project is open, its
  film is in use, its subject is unknown or its own event is still to come.
- A second that a held film uses has no keep-until date. If the film is held on that recording, one
  of the second's reasons names the film and a dispute on it, and has that dispute's review date.
- A range's governing reason is one that the answers give for all of it, and no reason on any of its
  seconds lasts longer.
- A period's last day is the policy's number of years after its event, or after the recording if
  that's later. It has no last day until that event has happened.
- A film is on hold exactly when one of its seconds is, on any recording. It's marked for deletion
  exactly when its own clock has run out, and nothing but a film keeps any of its seconds. Its date
  is the latest of those reasons on all its recordings.
- A review falls on the day that the rules above give, which is always after the day of the advice.
- The verdict is to keep exactly when no range may go, and to delete exactly when all of them may.

**Across the shelf**

- Another recording keeps a film's source exactly when it has a pending dispute on that film, or an
  incomplete list of disputes. That source has no keep-until date, so it isn't marked for deletion.
  Nothing else on another recording keeps a second.
- A film has the same keep-until date, and so the same advice, on every recording.
- Each recording is judged by the shelf's one set of periods, and by each entry's one name and date.
- Adding recordings beside others leaves those, their entries and the periods as they were, and the
  added ones share no entry with them. That nothing but a lone sample or blank is replaced by what's
  added is only tested.
- Remove this recording takes a yes, and leaves the other recordings as they were. That it shares no
  film is checked on every removal. Replace my shelf and Undo can also take recordings away, and are
  only tested.
- Changing one recording takes no entry, tick or range from another. That it leaves alone the names
  and dates of entries that it doesn't share is only tested.
- A picked entry starts with no tick or range, so it covers the whole recording.
- The shelf's lines have their recordings' verdicts and times, and sorting loses or repeats none.

**The rows and the CSV**

- Going by the timecodes that are written in them, the rows of ranges cover every second exactly
  once. Each row's advice is right for every second in it, so one marked Delete has no held second.
- Every film has exactly one row, with that film's advice.
- Each row of either table has the keep-until date and the review date of its governing reason.
- The next review is the earliest review date in either table.
- A CSV of the advice has one heading, and then a line for each of its recordings' rows and no other,
  with the recording's name and the row's name, timecodes, advice, dates and reason.

**The cut list**

- No cut takes a second that's held, or that a clock, a held film, an incomplete list or another
  recording keeps.
- Every cut starts and ends on a mark. The cuts are in order, and no two overlap or touch.
- A second is in a cut exactly when all of its ten-second piece is marked for deletion.
- The rows are numbered from 1, and have their cuts' starts, ends and lengths. The CSV has one
  heading, and then a line for each of those rows and no other.

**Changing the answers**

- Stretches never overlap or leave a gap, however they're cut, joined or moved.
- After cutting, joining or lengthening, every held second and film is still held, and nothing may
  go that had to stay before.
- After a stretch's end is moved, every project, dispute and film still covers all that it did, and
  every held second and film is still held. Seconds that get another subject may still become Delete.
- A project, dispute or film that's added covers the whole recording, whatever ticks there were.
  Removing one doesn't change what the others cover.

**Files and the browser**

- Answers are checked whenever they're read or changed, and nothing that the page saves in the
  browser goes around that check. It clears a date before 1900, which loses no recording, dispute,
  tick, stretch or period. It refuses a range past the end, and an entry that a recording lists
  twice. The proofs about films rely on those two refusals.
- The text that's saved in the browser reads back as the same shelf. That the browser keeps it isn't
  proved, and a full or killed browser can lose the latest changes, even a hold.
- A file is refused if a tick in it names nothing, and otherwise is read just as the browser's
  answers are. Save answers leaves such ticks out, and that changes nothing else.
- A file's size is checked on every save, so none is written that's too big to open.
- Discarding unreadable answers takes a yes to a question.

## What's only tested

- The policy's usual numbers of years.
- That cutting, joining, moving and ticking make the change that was asked for, and how timecodes
  and dates are read.
- How a date, a timecode or a reason is worded, the timecodes in a film's row, and the CSV's second
  column. The claims also take on trust a few one-line helpers, such as where a stretch begins.
- The day of the next expiry, and that a film's row and its source go by the same dispute.
- That a reason from another recording names the right one, and has the right dispute and review.
- That adding or removing a recording leaves every other's rows word for word, apart from telling
  titles apart, and that added recordings have their file's advice.
- That an edit reaches the shelf as it was made, that old answers become its first recording, and
  that a file that's cut short or has an unknown or repeated field is refused.
- That equal titles are told apart, and the shelf's order, totals, space freed and unfinished marks.
- That no period changes unasked, that a saved file reads back as the same answers, and that any
  answers that a browser can keep are within the limit.
- That unreadable answers outlast later saves and download unchanged, and that only the chosen go.
- That the page passes today's answers to these rules, and draws and downloads the rows unchanged.
- That the page, the printout and the CSV get the same cuts, for today and the open recording, and
  the cut list's total and space freed.
- That scrolling changes no answer, that a time is used or reported, and that a field follows another
  tab. Page tests swipe from each kind of control, and try each field. Touch is Chromium's emulation,
  and no real phone was tried. A finger that stops a moving page, and a field in a tab that's really
  behind another, have no test, and were each checked in Chromium.
- That the tables fit on paper. Tests measure the print styles at the widths of A4 and Letter, and an
  A4 PDF was checked by eye.
- The rest of what the page shows and does: the board, the chart, Undo, files, picking, a full
  browser and two tabs at once. Page tests compare these with answers that were worked out by hand.

A separate model keeps the answers second by second (model.tests), and judges the advice, dates and
reason on every row (judge.tests). It's run on generated recordings of up to 16 seconds, with or
without a date, complete lists and the usual periods. It reads the CSV on the days around each event
and expiry, and the page's own tables and download on one day. shelf_advice.tests runs it on three
recordings that share entries, and reads their CSVs and next expiries. The judge also finds each
cut's nearest safe marks by trying them all, for the page's cut list and for recordings of up to 90
seconds. That a tower's name hides the line behind it was checked by eye, and a test checks only
that it's in front.

The space that's freed is an estimate, which takes every second to be the same size.

## The code

site/src/rules/ has no vars or views. A `dossier` holds one recording's answers, `duties` applies
the `policy` to it, `schedule` settles the overlaps, and `advice` gives the result. The `shelf` is
what's saved. It makes each recording's dossier, and `shelf_advice` works out what the others say
about its films. `cut_list` puts the advice on ten-second marks. site/src/state/ has the state,
and site/src/views/ draws it. `answer_file` writes and reads the files. Anything that can be dragged
goes through `swipes`, and any field for a time through `typed_time` in `fields`.

The page uses Stet's look, data tables, tabs, dialog, toasts, tooltips, shortcuts, combobox, range
slider, file button, undo and icons. On a phone, the shelf restyles its table in place of the usual
cards, which take seven lines each, and the cut list stays a table. It leaves out three parts that
might have fitted:

- **MultiSelect,** since a tape has few stretches, and checkboxes show them all with their pictures.
- **extra/panes,** since a cut is a second on a timeline, and not a width in pixels.
- **extra/zoomable,** since it would take the drags that move the playhead and the cuts. Very short
  ranges are reached by the arrows under the chart, or from the table.
