# Reviews

## 9 Jan 2027, at ffd4b9b

I found three bugs. None gives wrong advice or loses a saved answer.

**What I tried,** on the built page in Chromium 156 on Linux:

- A second-by-second model of my own, on 220 random shelves (565 recordings) with shared entries,
  leap days, planned events and changed periods. It agreed with every range's and film's advice and
  keep-until date, every cut, the shelf's times and 398 skips to the next expiry.
- 1,000 random clicks, entries, drags and Undos with the mouse and keys. After each, the table of
  ranges matched the model's advice for what was saved.
- Impossible dates, odd numbers, titles that look like paths or formulas, four time zones, a
  recording of 99:59:59, and the shelf's pages.
- Files that were cut short, doubled or added to themselves, replacing the shelf and undoing that,
  two tabs, a frozen tab, Back, a full browser and a killed one.
- Printing to A4 as a PDF, and the tower's name in the ticket's case 6.
- Speed: 200 stretches with 500 exact ranges take 0.15 s a key, and 600 with 4,000 take 2 s.

### Bugs, worst first

**1. One long name cuts off every row's reason on paper.**

- Input: in the sample, rename the stretch "Bars and tone" to
  `T2_OPENING_CAM_A_20160512_MASTER_PRORES422HQ.mov`, and print on A4, portrait.
- Right answer: each range's whole reason. SPEC.md asks for the reason that governs each range, and
  README.md says that the tables give it "to download or print". Footage often goes by its file name.
- What it did: the table of ranges runs off the right of the paper, with no warning, and all 13
  reasons are cut short. The hold's ends at "Dispute: The dispute is pending, so not", and the Delete
  rows lose the dates of their events, as in "Project: 6 years after the project closed". The screen
  is fine, and a name of 36 characters still fitted.

**2. Two titles that look the same aren't told apart.**

- Input: title the sample `Tape 12`. Press Load the sample, and title that one `Tape 12` with a
  no-break space (U+00A0), as text that's pasted from a web catalog can have.
- Right answer: "Tape 12 (#1)" and "Tape 12 (#2)", by rule 15 and "Titles that differ only in
  capitals or spacing count as equal". With two ordinary spaces, they do get their numbers.
- What it did: both show as "Tape 12", with no number, on the shelf, in its CSV and in the name of
  the cut list's file. So one tape's cuts could be taken for the other's.

**3. A long title stops the recording's downloads, and Save answers.**

- Input: give the sample a title of 230 letters, or 78 Japanese characters, and press Download cut
  list or Download CSV. With 240 letters or 85 characters, press Save answers too, while it's the
  shelf's only recording.
- Right answer: a file, as with a title of 220 letters. Titles have no stated limit, and README.md
  says that only answers over 50 MB get no file, and that those get a notice.
- What it did: Chromium cancels the download, no file is written, and the page says nothing. I could
  try this only on Linux.

### For the owner to decide

README.md gives the first five, so they aren't counted as bugs. I saw each one.

- **Should a hold outlast a crash?** I added a dispute to ten minutes of old filler, and killed the
  browser two seconds later. On reopening, the dispute was gone, the page said "Yes, all of it may
  go.", and the cut list had the whole tape. Nothing on the page warns of this.
- **Should a full browser warn before a reload, and in its other tabs?** A dispute that had no room
  got its notice, but only in its own tab. A second tab offered to cut the whole tape, and so did
  the first after a reload, when the notice was gone.
- **Should it be this easy to free footage by dragging?** In the sample, a slip of 3 pixels on the
  strip's first handle turned 21 seconds of the Terminal 2 opening from Keep until 2036 to Delete,
  and put 20 of them in cut 1. The page doesn't ask first, though Undo is there.
- **Should the page mention a tick in the browser's answers that names nothing?** Its stretch goes in
  the cut list with no warning, though a file with the same tick is refused as damaged.
- **Should cuts go inward?** This is README.md's open question. A hold on 0:02:07–0:04:13 gives cuts
  to 0:02:00 and from 0:04:20. The ticket's "nearest mark" would destroy held footage, so I'd keep it.
- **Should taking a film off one tape ask first, if that frees another?** In the ticket's case 6,
  Remove this film on A turns all of B to Delete at once. Removing A itself is refused for that reason.
- **Should a held film look expired on the board?** In case 6, its bar in the Films lane is gray, as
  expired entries are, while its row says Hold.

## 9 Jan 2027, a second review, at 00e9e6c

I found three more bugs, all on the way from the archivist's hand to the saved answers. Each can put
disputed footage in the cut list with no notice. The code hasn't changed since the review above, so
its bugs are still open.

**What I tried,** on the built page in headless Chromium on Linux. I didn't model the advice again.

- Touch, in Chromium's emulation of a phone, and windows from 320 to 1,920 pixels wide.
- Over 1,300 double clicks in three sizes of window. No second click changed an answer.
- Leaving a half-typed or refused field by a click, a drag or another tab. Ctrl+Z inside fields,
  Japanese input, and two tabs with the same field open.
- Files with a byte order mark, in UTF-16, with repeated ids and with huge numbers. Storage that's
  blocked, a day that changes while the page is open, and events planned for 31 Dec 9999.
- Printing in dark mode, and a list of 120 cuts on Letter paper. I couldn't drive the real print
  dialog either.

### Bugs, worst first

**1. On a touch screen, scrolling the page can shrink a hold.**

- Input: on a touch screen 390 pixels wide, open the sample's Disputes, and then "Slide injury claim".
  Swipe straight up to scroll, starting on the range's slider, 55% of the way along it.
- Right answer: the page scrolls, and the hold is still 0:48:00–0:55:00. Nobody changed the dispute,
  and SPEC.md says that nothing under a hold is marked for deletion.
- What it did: the page scrolled, and the hold was saved as 0:48:00–0:51:30. Cut 4 became
  0:51:30–1:06:00, with three and a half disputed minutes in it. There was no notice, and the board
  was off the screen. The slider is nearly as wide as the screen, and a wider hold is easier to hit:
  on ten minutes of old filler, the same swipe at 40% turned a hold on 0:01:00–0:09:00 into
  0:04:11–0:09:00. I saw this with emulated touch, and had no real phone.

**2. A refused timecode is dropped without a word if the next click moves on.**

- Input: in the sample, open "Slide injury claim". To extend its hold, type `1:06:00:00` (with
  frames) in "Range 1 to", and click "That's all of them". `1.06.00` and `1:6:00` do the same, and so
  does clicking the Films tab or closing the entry.
- Right answer: the archivist is told that the time wasn't taken. After Tab, the page does say "Give
  a time from 0:48:01 to 1:30:00. It's still 0:55:00." A refused size gets a notice even after Next.
- What it did: it went on to Films, with no message anywhere, just as it does for `1:06:00`. The hold
  still ends at 0:55:00, and cut 4 is 0:55:00–1:06:00, the very footage that was to be held. A
  refused Length, followed by Next, is lost in the same way.

**3. A date field misses another tab's change, and then erases it.**

- Input: take ten minutes of filler from 2010, with complete lists and a dispute over all of it. In
  tab A, type 15 Mar 2017 in the dispute's "Settled on", and leave the cursor there. In tab B, correct
  it to 15 Mar 2027, which holds the tape. Go back to A, and change only the month, to April.
- Right answer: A's field shows 2027, and the date becomes 15 Apr 2027, or else the change is refused
  with a notice. Rule 16 says that no tab erases another's changes. Timecodes and periods do follow
  the other tab while they have the cursor.
- What it did: A's board and the entry's heading followed B, but its field still showed 2017. It saved
  15 Apr 2017, with no notice. Both tabs then said "Yes, all of it may go.", and B's Undo was off. It's
  the same if B presses Pending, and with "Recorded on". Leaving the field first brings it up to date.

### For the owner to decide

- **Should a swipe across the film strip scroll?** One that starts on a handle doesn't. At 390 pixels
  wide, a swipe up that drifted 12 pixels sideways moved the end of the sample's "Bars and tone" from
  0:05:00 to 0:08:49, into the milestone. This is the question about dragging above, on a phone.
- **Should a time with one colon be taken?** It's read as minutes and seconds, and a range's fields
  don't say so. Typing `0:38` and `1:06` for the sample's hold, meaning hours and minutes, moves it to
  0:00:38–0:01:06 and frees disputed footage. The fields do then show the full times.
- **Should a mistyped length be easy to correct?** After changing the sample's to 2:30:00, typing
  1:30:00 again is refused, since the added hour is now a stretch. Undo works. Joining that stretch
  makes the one before it unidentified.
- **Should a removed recording's number be used again?** Remove "Tape 12 (#2)" and add another
  "Tape 12", and that one is now "Tape 12 (#2)". A cut list that was printed earlier has its name.
