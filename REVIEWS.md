# Reviews

## 9 Jan 2027, at ffd4b9b

I found three bugs. None gives wrong advice or loses a saved answer.

**What I tried,** on the built page in Chromium 156 on Linux:

- A second-by-second model of my own, on 220 random shelves (565 recordings) with shared entries,
  leap days, planned events and changed periods. It agreed with every range's and film's advice and
  keep-until date, every cut, the shelf's times and 398 skips to the next expiry.
- 1,000 random clicks, entries, drags and Undos with the mouse and keys. After each, the table of
  ranges matched the model's advice for what was saved.
- Impossible dates, odd numbers, titles that look like paths or formulas, four time zones, a
  recording of 99:59:59, and the shelf's pages.
- Files that were cut short, doubled or added to themselves, replacing the shelf and undoing that,
  two tabs, a frozen tab, Back, a full browser and a killed one.
- Printing to A4 as a PDF, and the tower's name in the ticket's case 6.
- Speed: 200 stretches with 500 exact ranges take 0.15 s a key, and 600 with 4,000 take 2 s.

### Bugs, worst first

**1. One long name cuts off every row's reason on paper.**

- Input: in the sample, rename the stretch "Bars and tone" to
  `T2_OPENING_CAM_A_20160512_MASTER_PRORES422HQ.mov`, and print on A4, portrait.
- Right answer: each range's whole reason. SPEC.md asks for the reason that governs each range, and
  README.md says that the tables give it "to download or print". Footage often goes by its file name.
- What it did: the table of ranges runs off the right of the paper, with no warning, and all 13
  reasons are cut short. The hold's ends at "Dispute: The dispute is pending, so not", and the Delete
  rows lose the dates of their events, as in "Project: 6 years after the project closed". The screen
  is fine, and a name of 36 characters still fitted.

**2. Two titles that look the same aren't told apart.**

- Input: title the sample `Tape 12`. Press Load the sample, and title that one `Tape 12` with a
  no-break space (U+00A0), as text that's pasted from a web catalog can have.
- Right answer: "Tape 12 (#1)" and "Tape 12 (#2)", by rule 15 and "Titles that differ only in
  capitals or spacing count as equal". With two ordinary spaces, they do get their numbers.
- What it did: both show as "Tape 12", with no number, on the shelf, in its CSV and in the name of
  the cut list's file. So one tape's cuts could be taken for the other's.

**3. A long title stops the recording's downloads, and Save answers.**

- Input: give the sample a title of 230 letters, or 78 Japanese characters, and press Download cut
  list or Download CSV. With 240 letters or 85 characters, press Save answers too, while it's the
  shelf's only recording.
- Right answer: a file, as with a title of 220 letters. Titles have no stated limit, and README.md
  says that only answers over 50 MB get no file, and that those get a notice.
- What it did: Chromium cancels the download, no file is written, and the page says nothing. I could
  try this only on Linux.

### For the owner to decide

README.md gives the first five, so they aren't counted as bugs. I saw each one.

- **Should a hold outlast a crash?** I added a dispute to ten minutes of old filler, and killed the
  browser two seconds later. On reopening, the dispute was gone, the page said "Yes, all of it may
  go.", and the cut list had the whole tape. Nothing on the page warns of this.
- **Should a full browser warn before a reload, and in its other tabs?** A dispute that had no room
  got its notice, but only in its own tab. A second tab offered to cut the whole tape, and so did
  the first after a reload, when the notice was gone.
- **Should it be this easy to free footage by dragging?** In the sample, a slip of 3 pixels on the
  strip's first handle turned 21 seconds of the Terminal 2 opening from Keep until 2036 to Delete,
  and put 20 of them in cut 1. The page doesn't ask first, though Undo is there.
- **Should the page mention a tick in the browser's answers that names nothing?** Its stretch goes in
  the cut list with no warning, though a file with the same tick is refused as damaged.
- **Should cuts go inward?** This is README.md's open question. A hold on 0:02:07–0:04:13 gives cuts
  to 0:02:00 and from 0:04:20. The ticket's "nearest mark" would destroy held footage, so I'd keep it.
- **Should taking a film off one tape ask first, if that frees another?** In the ticket's case 6,
  Remove this film on A turns all of B to Delete at once. Removing A itself is refused for that reason.
- **Should a held film look expired on the board?** In case 6, its bar in the Films lane is gray, as
  expired entries are, while its row says Hold.
