# May This Footage Be Deleted

This page helps an airport's archivist to free space without destroying footage that has to stay. It
asks five questions about a recording, and then says which parts to keep, hold or delete, until
when, when to look again, and why. It does the same for the finished films that use the recording,
and adds up a whole shelf of recordings.

It's written in Stet, and runs in a browser with no server. Stet's pages are experimental, and this
one has been tried only in Chromium. The policy and the sample tape are made up, and nothing here is
legal advice. The page never opens or deletes any footage.

## The words

- A **stretch** is a part of a recording that shows one subject, such as a drill or an interview.
  You **split** a recording into stretches, and two of them meet at an **edge**.
- An **entry** is a project, a dispute or a finished film. You say which footage it covers by
  **ticking** whole stretches, or by giving it **exact ranges** of timecodes.
- A **clock** keeps footage for a **period** of some years after an event, such as the day that a
  project closed. The policy at the foot of the page gives each period, and you can change them.
- A **hold** is what a pending dispute puts on the footage that it covers. It has no end date.
- A **range** is a row of the advice. It's a run of seconds that one reason governs, and it says
  Keep, Hold or Delete. It stops just before its second timecode.
- A **cut** is footage to destroy. The **cut list** is made from the ranges that say Delete. The
  button **Cut there** only splits a stretch, and makes no cut in this sense.
- A film's **source** is all the footage that it uses, and the **shelf** is all your recordings.

## Running it

    stet run --watch    # serves it at http://127.0.0.1:8080, and needs Node 22.15 or later
    stet test           # runs the tests, some of them in Chromium
    stet prove          # proves the claims
    stet release        # writes the site to site/dist

## From blank to cut list

The page opens on a sample tape. This example starts a new one, and assumes that you haven't changed
the periods. Its clocks ran out long ago or haven't started, so today's date makes no difference.

1. Press **New recording**. Give it the title `Tape 7`, the date 1 June 2010, the length `0:30:00`
   and the size `90`. Press **Next**.
2. Choose **Filler**. Type `0:20:00` in "Subject changes at", and press **Cut there**. Choose
   **General views** for the new stretch, and press **Next**.
3. It served no projects, so press **There are none**.
4. Press **Add a dispute**, name it `Noise claim`, and leave it pending. Press **Add an exact
   range**, and make that run from `0:02:07` to `0:04:13`. Press **That's all of them**.
5. Press **Add a film**, name it `Welcome`, and leave it in use. Tick the stretch **General views**,
   and press **That's all of them**.

The board now says "Only in part: 17 min 54 s may go.", and the table under it has four ranges.

| Range | Advice | Keep until | Governing reason |
|-|-|-|-|
| 0:00:00–0:02:07 | Delete | 1 Jun 2011 | Filler |
| 0:02:07–0:04:13 | Hold | On hold | Noise claim |
| 0:04:13–0:20:00 | Delete | 1 Jun 2011 | Filler |
| 0:20:00–0:30:00 | Keep | No end date | Welcome |

The cut list comes next. Its ends have moved away from the hold, to ten-second marks, so its total
is 0:17:40, which frees about 53 GB. **Download cut list** saves it as a CSV file.

| Cut | From | To (not included) | Length |
|-|-|-|-|
| 1 | 0:00:00 | 0:02:00 | 0:02:00 |
| 2 | 0:04:20 | 0:20:00 | 0:15:40 |

The board draws each range as a tower, as tall as its keep-until date. Drag across the chart to see
every reason to keep one second, or drag a handle on the film strip to move an edge. **Look ahead**
moves the board to a later day. The browser keeps the shelf, and **Save answers** puts it in a file.

## The rules

Rules in bold must always hold. Where SPEC.md is silent, the page leans toward keeping, since
deleting can't be undone.

### Clocks and holds

- **Where keeping periods overlap, the latest date wins.**
- **A clock that hasn't started never expires.**
- **Nothing under a hold is marked for deletion.**
- **Kept and deletable ranges account for every second exactly once.** Held ranges count as kept.
- Nothing may go until the recording has a date, and its lists of projects, disputes and films have
  each been called complete. A stretch is kept until someone says what it shows.
- An event in the future starts no clock until its day, and one from before a recording counts from
  that recording. A date before 1900 counts as no date, whether it's typed or in a file.
- The keep-until day is itself kept. A clock that starts on 29 February ends on the 28th, unless it
  ends in a leap year.
- A running clock is reviewed the day after it ends. A hold is reviewed on the first day of each
  quarter, and an unstarted clock on 1 January, or either on its event's day if that's sooner. The
  board's next review is the first of any range or film.
- **The shelf has one set of periods, and none changes unasked.** One changes only if the archivist
  edits it, restores it or chooses a file's, or undoes or redoes one of those.

### Stretches and entries

- An entry covers the whole recording until it names some footage there. A ticked stretch follows
  its edges when they're moved, and an exact range stays where it is.
- Splitting, joining and lengthening let nothing go. What follows a new edge is unidentified, and so
  is added time. So are two stretches that are joined although their subjects or dates differ.
- **Moving an edge takes no second from any entry,** whether or not that has ended. The seconds that
  leave a ticked stretch become an exact range, which the archivist can remove. Seconds that get the
  other stretch's subject may still become Delete.
- **An entry is shared only by picking it from another recording,** never because names or ids
  match. It has one name and one date everywhere, while each recording has its own ticks and exact
  ranges. Removing an entry takes it off that recording only.

### Films

- **A film is kept by its footage on all its recordings,** and has the same advice and keep-until
  date on each. Its own clock keeps it, and so does every clock and hold on that footage, apart from
  those of other films. One held second anywhere holds the whole film.
- **A held film keeps its source on all its recordings.** A second of it that isn't held itself says
  Keep, No end date, is reviewed when the film's hold is, and names the film and the dispute. If
  several disputes hold the film, its row and its source both go by the first that's listed. The
  source is kept until the day that the last of them ends, also when looking ahead.
- **A film's source is also kept while another of its recordings has an incomplete list of
  disputes.** It says Keep, No end date, and is reviewed on 1 January.
- Neither of those two reasons is a hold, or passes to another film that uses the same seconds. If a
  second has another reason with no end date, either may govern.
- A reason that comes from another recording names it. If several recordings keep a film equally
  long, each gives its own reason, or else the one from the recording that was added first.

### The cut list and the advice on paper

- **A cut never takes a kept or held second, and starts and ends on a mark.** There's a mark every
  ten seconds, and one at the recording's end. Each end goes inward to the nearest mark, and a cut
  that's left with no length is dropped. Everything else keeps its exact timecodes and totals.
- **Delete ranges that touch make one cut,** whatever their dates and reasons. Cuts are numbered
  from 1 in the recording's order, never overlap, and stop just before their ends.
- **The tables, the cut list and the CSVs are always as of today.** Only the board looks ahead, by
  assuming that planned events happen on time, and a forecast is never printed.
- **The cut list is the same on the page, on paper and in its CSV.** It gives its own total and
  space freed. With no cuts, it says so and offers no download. Space freed is always an estimate,
  which takes every second to be the same size.
- **Every table prints whole** on portrait A4 and Letter, apart from the shelf, which isn't printed.
  Long names and titles wrap and lose no letters, and no timecode is split.
- On the chart and the strip, a hold is drawn at least 6 pixels wide and a kept range 14. Holds are
  drawn over kept ranges, and those over deletable ones. Today's line passes behind a tower's name.

### The shelf

- **The shelf has at least one recording.** New recording and Load the sample add one and open it,
  and removing the last leaves a blank. An untouched sample or blank that's alone gives way to
  whatever is added. The sample is still the sample, whatever the periods are.
- **Adding or removing a recording changes no other's advice,** unless a file's periods are chosen.
  Removing takes a yes, and is refused, naming the film, while the recording shares one.
- The shelf's table has ten recordings to a page, and its totals and CSV cover every page. It sorts
  by the most space freed or by the soonest review, with unknown sizes or no review last. Ties, and
  the CSV, go in the order added.
- **Equal titles are told apart wherever they appear,** by each recording's number, as in "Tape 12
  (#3)". Titles are saved as typed, and count as equal if they differ only in capitals or in what
  Unicode calls white space. Other characters that look alike still differ, such as a Latin and a
  Cyrillic "a", or a zero-width space between words.

### Entering answers

- **Scrolling never changes an answer.** If a finger's first 16 pixels go further sideways than up
  or down, it drags the slider or handle until it lifts. Otherwise it scrolls, wherever it started,
  and moves nothing, not even the playhead or Look ahead. A tap still sets a slider, unless it stops
  a moving page. A drag that's interrupted is put back.
- **A time is either used, or gets a notice,** however its field is left. The notice names the field
  and the time that it still has, and stays until it's dismissed or that field takes a time.
  "Subject changes at" is used only by Enter or Cut there. Closing or reloading the page loses a
  time that's still being typed.
- **Undo covers the whole shelf,** for 200 steps. It opens the recording that it changes, and stays
  on the same one for a change of periods. Opening a recording isn't a step.

### The browser and its tabs

- **No tab erases another's changes.** A change is refused, with a notice, if another tab has saved
  answers for it that this one hasn't yet shown. Another tab's save also ends this one's Undo.
- **Every field follows another tab's change,** even while it has the cursor. What was half typed
  there gives way, with the notice if it was a time.
- Each tab has its own recording open, also after a reload, and moves to the first if another tab
  removes that one.
- **A full browser gets a notice, and loses nothing that it had saved.** The notice stays up, and
  the tab keeps its changes, until a save works. If another tab saves meanwhile, this one can't save
  again until it's reloaded, so use Save answers first. Chromium has room for some 3,400 samples.
- **Answers in the browser that can't be read are offered as a download,** exactly as it had them.
  The offer stays through changes and reloads, until the archivist discards them and confirms it.
  The sample is shown in their place, with a spare copy of the periods that's kept at each change.

### Files

- **A file has the whole shelf and its periods,** and gives the same advice under the same periods.
  Answers from before there was a shelf are one recording, in a file or in the browser.
- Opening a file over the archivist's own answers asks whether to add it or replace the shelf. If
  its periods differ, the page then lists the differences, and offers Keep my periods, Use the
  file's periods and Cancel. All of that is one step of Undo. Added recordings share only with each
  other.
- **A damaged file is refused.** That includes one with an unknown or repeated field, an exact range
  past the recording's end, a tick that names no entry, or an entry that's missing, listed twice on
  a recording or on none. Answers that are already in the browser are still read if a tick names no
  entry. It counts for nothing, and is left out of their file.
- Whatever is saved opens. A file can have up to 50 MB, which is more than a browser can keep, and
  longer answers get a notice in place of a file.

## Limits

- A time with one colon is minutes and seconds, so `1:06` is 0:01:06.
- Dragging a handle, or taking a film off one recording, can free footage without asking. Undo
  restores it.
- A killed or full browser can lose a new hold. A killed one may lose up to a minute of saves, so
  check the latest answers after a crash. A full one warns only in that tab, until it's reloaded.
- A removed recording's number can be used again, so an old cut list for "Tape 12 (#2)" may be for
  another tape than the one that has that name now.
- A very long title can stop the browser from writing downloads, with no notice. That has been seen
  at 230 letters, or 78 Japanese characters. Shorten the title, and download again.
- A length that was too long can't always be typed back, since the added time has become a stretch.
  Undo works.
- A refused time's notice keeps its old time after the slider or Undo moves the exact range.
- When another tab presses Pending, this one's Settled stays pressed, with no date.
- If another tab removes the open recording, there's no notice.
- If answers turn unreadable under an open tab, it keeps its own, but calls them the sample.
- Clicking at either end of a widened hold can select a second outside it.
- A held film's bar goes by its own clock, so it can look expired.

## What's proved

`stet prove` shows that these hold for any answers, any periods and any day. They're about what the
rules work out, and not about what the page draws. Few of them rule out a panic, which would show no
advice.

- **Every second is in exactly one range,** and in exactly one row by the timecodes that are written
  there. The times to keep, hold and delete add up to the recording's length.
- **A second is on hold exactly when a pending dispute covers it.** It's marked for deletion exactly
  when all three lists are complete, every clock on it has run out, no held film uses it, and no
  other recording keeps it. Another recording keeps it exactly when they share a film that uses it,
  and that one has a pending dispute on the film or an incomplete list of disputes.
- **A clock ends the policy's number of years after its event,** or after the recording if that's
  later. A source that's kept for its film has no keep-until date. A review falls on the day that
  the rules above give, always after the day of the advice, and the next is the earliest in either
  table.
- **A range's governing reason is one that the answers give for all of it,** and none lasts longer.
  The verdict is to keep exactly when no range may go, and to delete exactly when all of them may.
- **A film is on hold exactly when one of its seconds is,** on any recording. It's marked for
  deletion exactly when its own clock has run out, and nothing but a film keeps any of its seconds.
  Its date is the latest of those reasons, and is the same on every recording.
- **A second is in a cut exactly when all of its ten-second piece is marked for deletion,** so no
  cut takes one that has to stay. The cuts are on marks and in order, and no two overlap or touch.
- **The rows and the CSVs have that advice.** Each range, film and cut has one row and one line,
  with its advice and dates, or a cut's number and timecodes. The shelf's lines have their
  recordings' verdicts and times, and sorting loses or repeats none.
- **Splitting, joining, lengthening and moving an edge free no held second or film.** The first
  three let nothing go, and the last takes no second from an entry. Stretches never overlap or leave
  a gap. An entry that's added or picked covers the whole recording, and removing one changes what
  no other covers.
- **Each recording is judged by the shelf's periods, names and dates.** Changing one takes no entry,
  tick or exact range from another. Adding some beside the others, or removing one, leaves the
  others as they were, and added ones share no entry with them.
- **Answers are vetted whenever they're read, or saved in the browser.** Vetting clears a date
  before 1900, and loses no recording, entry, tick, stretch or period. It refuses an exact range
  past the end, and an entry that a recording lists twice, which the proofs about films rely on.
- **What's saved reads back.** A shelf's text gives the same shelf, and text in the old format gives
  the same answers. A file is read in the same way, but is refused if a tick names no entry. Save
  answers leaves out just such ticks.
- **Remove this recording takes a yes,** and so does discarding unreadable answers.

Two rules are checked on every call: a recording that's removed shares no film, and no file is
written that's too big to open.

## What's only tested

- The proofs begin once the answers are given. Tests check that timecodes and dates are read
  rightly, that each change is the one that was asked for, and that the page passes today's answers
  to the rules. They also check the policy's usual periods.
- The proofs end before anything is shown. Tests check how dates, timecodes and reasons are worded,
  a film's timecodes, and all that's drawn, printed or downloaded, including the board, the totals
  and the space freed. The claims also trust a few one-line helpers, such as where a stretch begins.
- Tests check the day of the next expiry, that a film's row and its source go by the same dispute,
  and that a reason from another recording names the right one.
- On the shelf, tests check the order, the numbering of titles, and that only a lone sample or blank
  gives way. They check that a change leaves the names and dates of unshared entries alone, and that
  adding or removing a recording leaves the others' rows word for word.
- For files, tests check that old answers open as a shelf, that other damage is refused, that a
  saved file opens with the same advice, and that no period changes unasked. Replace my shelf and
  Undo can take recordings away, and are only tested.
- The rules for entering answers, and for the browser and its tabs, are only tested. Nothing proves
  that the browser keeps what it's given.

Page tests compare the page with answers that were worked out by hand, and one follows the example
above. Two slow models also judge small generated recordings, second by second. The first
(model.tests and judge.tests) checks every row's advice, dates and reason, the cuts and the next
expiry, and shelf_advice.tests runs it on three recordings that share entries. The second
(year_model.tests) is simpler, and checks each second's advice and keep-until year.

Touch is tested in Chromium's emulation, and no real phone was tried. Printing is tested by
measuring at the widths of A4 and Letter. Four things were checked only by hand: an A4 PDF, how a
tower's name hides the line, a finger that stops a moving page, and a field in a tab that's really
behind another.

## Speed

`stet build && python3 slow/time_shelf.py` times changes to a shelf in headless Chromium. On a
4-core Linux machine, a change takes about 50 ms with 300 samples. With 3,000 it takes about 0.3 s,
or 0.7 s if they share every entry. A recording with 2,000 cuts loads in about 5 s, and one with
18,000, the most there can be, takes a minute or two.

## The code

site/src/rules/ has plain functions and their claims. The `shelf` is what's saved, and `vetting`
reads it, or the `old_format`. It makes a `dossier` of each recording's answers, in which an entry
is a `Matter` and an exact range is a clip, as in the saved formats. `duties` finds every `reason`
to keep the footage, `schedule` settles the overlaps, and `advice`, `films` and `cut_list` give the
results. `shelf_advice` adds what the other recordings say. outcome.stet says what the advice has to
be, and the files whose names end in "promises" have the claims about harm. Those spec functions and
the slow models must stay apart from the code that they check, however alike they look.

site/src/state/ has what the page remembers. A change goes through `desk`, which checks it against
other tabs, vets it, records it in `history` and saves it by `store`. The claims in app.stet say
what may write to the browser.

site/src/views/ draws the page. Anything that can be dragged goes through `swipes`, any field for a
time through `typed_time`, and any button that mustn't be pressed twice is a `OnceButton`. A new
field goes in the list in form_fields.tests, so that the tests of every field try it too.

The page uses Stet's look, data tables, tabs, dialog, toasts, tooltips, shortcuts, combobox, range
slider, file button, undo and icons. On a phone, the shelf and the cut list do without the usual
cards, which take a line for each figure. The page leaves out three parts that might have fitted:

- MultiSelect isn't needed, since a tape has few stretches, and checkboxes show them with pictures.
- extra/panes doesn't fit, since an edge is a second on a timeline, and not a width in pixels.
- extra/zoomable would take the drags that move the playhead and the edges. Very short ranges are
  reached by the arrows under the chart, or from the table.
