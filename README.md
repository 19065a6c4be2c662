# May This Footage Be Deleted

A retention interview for an airport's media archive. Answer five questions about a recording, and
the page says which stretches to keep, hold or delete, until when, when to look again, and why. It
does the same for the finished films that were edited from it.

It's a web page with no server, written in Stet. Stet's pages are experimental, and this one has
been tried only in Chromium. The policy and the sample tape are made up, and nothing here is legal
advice. The page never opens or deletes any footage.

    stet run --watch    # serves it at http://127.0.0.1:8080, and needs Node 22.15 or later
    stet prove          # proves the claims
    stet test           # runs the tests, some of them in Chromium
    stet release        # writes the site to site/dist

## Using it

It opens on a sample tape. Change any answer, or press **New recording**.

- **The interview** asks when it was recorded, what each stretch shows, when related projects
  closed, whether a dispute is pending, and which finished films use it.
- **The board** draws each range as a tower, as tall as its keep-until date. A tower that ends below
  today's line may go. Drag across the chart to see every clock on one second, and drag the handles
  on the film strip to move a cut.
- **Look ahead** moves the board to a later day. It assumes that planned events happen on time. The
  tables and the CSV always give today's advice.
- **The tables** give each range's advice, review date and governing reason, to download or print.
  The policy is under them, and its periods can be changed.

The browser keeps one recording's answers. **Save answers** puts them in a file, with their policy.

## The rules

From the brief:

1. Where keeping periods overlap, the latest date wins.
2. A clock that hasn't started never expires.
3. Nothing under a hold is marked for deletion.
4. Kept and deletable ranges account for every second exactly once. Held ranges count as kept.

Where the brief is silent, the page leans toward keeping:

- Nothing may go until the recording has a date, and the lists of projects, disputes and films have
  each been called complete. A stretch is kept until someone says what it shows.
- What follows a new cut is unidentified, and so is added time. So are two stretches that are joined
  although their subjects or dates differ.
- A project, dispute or film covers the whole recording until it names some footage. A ticked
  stretch follows its cuts when they're moved, and an exact range stays where it is.
- An event in the future starts no clock until its day. One from before the recording counts from
  the recording. A date that's typed with a year before 1900 counts as no date.
- The keep-until day is itself kept. A clock that starts on 29 February ends on the 28th, unless it
  ends in a leap year.
- A film is kept by its own clock, and by every clock and hold on the footage in it, apart from those
  of other films. One held second holds the whole film.
- A running clock is reviewed the day after it ends. A hold is reviewed on the first day of each
  quarter, and an unstarted clock on 1 January, or on its event's day if that comes sooner.

## What's proved

These hold for any answers, any periods in the policy and any day. The claims are in
site/src/rules/, and promises.stet has the ones about harm.

- Every second of the recording is in exactly one range, and the times to keep, hold and delete add
  up to its length.
- A range's governing reason is one that the answers give for all of it, and no reason on any of its
  seconds lasts longer. The range is marked for deletion exactly when that reason has a last day
  that has passed.
- A period's last day is the policy's number of years after its event, or after the recording if
  that's later. It has no last day until that event has happened.
- Footage in a pending dispute is on hold. Footage isn't marked for deletion while its project is
  open, its film is in use, its subject is unknown or its own event is still to come, or while one
  of the three lists hasn't been called complete.
- A film isn't marked for deletion while it's in use, and is on hold if any second of it is in a
  pending dispute. It's kept at least as long as any reason on its footage that isn't another film.
- The verdict is to keep exactly when no range may go, and is to delete only if all of them may.
- A review date is always after the day of the advice.
- Stretches never overlap or leave a gap, however they're cut, joined or moved.

## What's only tested

- The policy's numbers, and which rule and event go with each subject, project, dispute and film.
  They're compared, second by second, with a separate model on generated recordings.
- That a film is kept no longer than it has to be, and which day a review falls on.
- What cutting, joining and ticking do to the answers, and how timecodes and dates are read.
- All that the page shows and does: the wording, the tables, the chart, the CSV, Undo, files, saving
  and two tabs at once. Page tests compare these with answers that were worked out by hand.

The space that's freed is an estimate, which takes every second to be the same size.

## The code

site/src/rules/ has no vars or views. A `dossier` holds the answers, `duties` applies the `policy`
to it, `schedule` settles the overlaps, and `advice` gives the result. site/src/desk.stet has the
state, and site/src/views/ draws it.

The page uses Stet's look, data tables, tabs, dialog, toasts, tooltips, shortcuts, range slider, file
button, undo and icons. It leaves out three parts that might have fitted:

- **MultiSelect,** since a tape has few stretches, and checkboxes show them all with their pictures.
- **extra/panes,** since a cut is a second on a timeline, and not a width in pixels.
- **extra/zoomable,** since it would take the drags that move the playhead and the cuts. Very short
  ranges are reached by the arrows under the chart, or from the table.
