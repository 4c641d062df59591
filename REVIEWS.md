# Reviews

Each describes the page as it then was. README.md says what holds today.

## 2027-01-09, of 09a095a

I drove the built page in headless Chromium, by mouse, keyboard and touch, in one window and in two.
The Iwa set and the steel set are those of the ticket: the Iwa Trail 16×7.0J +35 and the Hagane
Steel 16×6.5J +40, each on the Midori Eco 205/55R16, for the Nagare. Large books were written
straight into storage, as copies of a job that the page had saved.

These showed no fault:

- 150 random stocks and limits, over all six cars. The number of sets, and the price and figures in
  884 listed rows, matched separate arithmetic.
- 213 random holds, fittings, releases, Undos, restores and presses of Hold again in two tabs,
  against a separate model.
- Odd numbers, names and plates, double clicks, typing while another tab saves, a saved stock that's
  cut short or damaged, 600 lines a shelf, Jobs at 320 to 1,100 px wide, and printing in dark mode
  or with a message showing.

I couldn't provoke the failed save that README.md describes for a tab from before a new release.

### Bugs, worst first

**1. In a stock list that's sorted by count, a count's up arrow changes another line.**

- Input: with the sample stock, pick the Mame 660, open Wheel stock and click the "In stock"
  heading. The first row is the Takumi Mesh 17×7.0J +45, with 2. Click its up arrow twice without
  moving the mouse, 0.2 s or 0.7 s apart.
- Right: that line has 4, and no other changes. README.md says that a change to one line leaves the
  others as they're saved.
- Seen: it has 3. The second click lands on the Takumi Mesh 16×5.0J +45, whose count goes from 3 to
  4 and is saved with no message. The Finder then has 12 sets in place of 11, and offers that wheel
  at ¥169,600 though the garage has only three.

**2. With a long book, a save in one window wipes out one made up to 0.1 s earlier in another.**

- Input: a book of 3,500 jobs, of which the last is the Iwa set for AB 12, Released. In one window,
  type 30000 as the Iwa wheel's price and leave the field. In another, press Hold again 80 ms later.
  A script timed these, but it's about the length of one click on a window alongside, which leaves
  the field on the way down and presses the button on the way up.
- Right: both changes are saved, or one is refused. README.md, as reviewed, allows a loss only
  "within a few milliseconds", and gives room for about 4,000 jobs.
- Seen: the job is held, and the price goes back to ¥23,100 with no message. That happened in 4 of 4
  tries at 80 ms, 2 of 2 at 100 ms, and none at 135 ms or more. With 2,000 jobs it happened at
  50 ms, and with one job it didn't at 20 ms.
- Also seen, with 3,500 jobs: hold the Iwa set for EF 56 in one window, and press Hold again in the
  other 50 ms later. Both say that their job is held, from five wheels, and EF 56's job 3501 isn't
  in the book after a reload.

**3. After damaged shelves are restored beside a long book, no set can be held.**

- Input: a book of 3,100 jobs, with one line's saved count changed to -1, so that the stock can't be
  read. Restore the sample stock, reload, and hold the steel set for a new plate.
- Right: it's held, as job 3101. The page says to restore, README.md says that this keeps the book,
  and the same page saved 4,560 such jobs when nothing had been damaged.
- Seen: the restore succeeds, and then the hold is refused because "this browser's storage is full
  or turned off". It's the same with 4,000 jobs. With 3,000 the hold is saved.

**4. The first job after a change of time zone gets the old zone's date.** It's minor.

- Input: with the page open, and a job already made, change the zone through DevTools from
  Pacific/Pago_Pago (January 8) to Asia/Tokyo (January 9). Wait 12 s, and hold a set.
- Right: 2027-01-09. README.md dates a job in the time zone where the change was made.
- Seen: 2027-01-08. The change after that one has the right date, and so does one after a reload.

### For the owner to decide

- **Should a plate's hyphen count?** 品川 300 あ 12-34 was given four holds at once, typed with
  `12-34`, `12ー34`, `12−34` and `1234`. A Japanese keyboard's hyphen key often gives ー. Searching
  for any one of `12-34`, `12ー34` and `1234` misses the others.
- **Should Undo appear under the finger?** On a phone (390×844 or 360×740) it comes up just where
  "Fit this set" was. A second tap 0.45 s later undoes the fitting and clears the message, so the
  parts are counted as in stock again. Taps up to 0.3 s apart are safe.
- **Should a retyped part stop Hold again?** Release the Iwa set, remove its wheel, and add eight of
  it as "IWA Trail". Hold again says that fewer than four are free, and adding "Iwa Trail" is
  refused as already listed. README.md has the rule, but the message doesn't point to the spelling.
- **Should a full book stop everything?** At 4,560 jobs, releasing a hold and correcting a count
  were refused too, where README.md names only holding and fitting. With storage nearly full, a
  fitting was saved and its Undo was refused, which left the job Fitted for good.
- **Should a sheet say that its limits aren't saved?** With storage full, change the fender limit
  from -2 to 0. The held Iwa set's sheet then prints as within the limits, with no warning on
  paper, though the saved limit rules it out. Fitting by unsaved limits is refused, as it should be.
- **Is it still all right for a crash to lose a hold?** I killed Chromium 2 s after "Job 1 is held",
  and the job was gone on restarting. README.md warns of this.

## 2027-01-09, of f2a92fd, a second look

The code is as it was for the review above, so I didn't try its bugs again. I drove the released
site in headless Chromium. Japanese input was sent through DevTools, and not from a real keyboard.

These showed no fault:

- 180 random stocks and limits, over all six cars, with a hold and many tied prices. The counts of
  what was ruled out matched separate arithmetic. So did the near misses in the 94 where nothing
  fit, and the cheapest, closest to flush and largest finalists in the other 86.
- A new release under an open tab. A stock saved by 2807541, from before the book, was read with its
  changed price. After a hold in a new tab, the old tab's save was refused and the hold was kept.
  That's the failed save which the review above couldn't provoke.
- Back to an open sheet whose set has gone, storage that's blocked, Enter held down on "Fit this
  set", and the mouse wheel over a number.
- A limit or a count that's still being typed when a sheet or the other shelf is opened, and a count
  that's stepped by key between another window's fittings.
- Searches by size and bolt pattern, a rim filter whose sets are all ruled out, odd figures for a
  new wheel, the Finder in forced colors, and a sheet on one page of Letter or B5.

### Bugs

**5. A limit loses a minus sign written as − or a point written as 。, and is saved looser.**

- Input: the ticket's case 3, with its "−2" (U+2212) pasted. That is, hold the Iwa set and release
  it, paste `−2` over "Past the fender", and press Enter. Hold job 1 again, and fit it.
- Right: the limit is 2 mm inside and the fitting is refused, as it is with `-2`. Or else the entry
  is turned down with a message. The page writes its own negative figures with −, and it reads `−10`
  as a new wheel's offset correctly.
- Seen: the field shows 2, and a limit of 2 mm outside is saved with no message. The sheet has no
  warning, and "Job 1 is fitted". With `−5` the Nagare has 13 sets in place of 7, and one of them
  stands 3.5 mm outside the bodywork.
- Also seen: `０。５` as "Speedometer change", which is what the keys 0.5 give in Japanese input
  before conversion. The field shows 05, and 5% is saved with no message. The Nagare has 12 sets in
  place of 7, with changes of up to 0.9%. `0,5` does the same. `０．７`, `ー５` and `－６` are read
  correctly, and a new wheel's width of `７。５` is refused.

**More of bug 1: Hold again can pass to another customer's job in a sorted book.**

- Input: hold the Iwa set for AB 12, and the steel set for CD 34 and EF 56, and release all three.
  Under Jobs, click "State" twice. Click job 1's Hold again twice, 0.7 s apart, without moving.
- Right: only job 1 is held, as it is when the clicks are 0.2 s apart.
- Seen: jobs 1 and 2 are both held. It's milder than bug 1, since the second job can be released.

### For the owner to decide

- **Should a long plate be cut without a word?** Pasting `Narashino 500 sa 56-78` holds a set for
  `Narashino 500 sa 56-`. Typing `Shinagawa 300 a 12-34` holds one for `Shinagawa 300 a 12-3`. A
  search for the whole plate then finds nothing, and `Shinagawa 300 a 12-35` is refused because it
  "already has a set held". The limit of 20 was asked for, but its message never came up.
- **Should a message cover the next sheet's buttons?** Fit job 1, and open job 2 within 10 s. At
  1280×900, 1366×768 and 1024×768, job 1's message covers the middle of "Fit this set". With the
  mouse resting there, it hadn't gone after 15 s. At 390×844 that spot is Undo, so a tap undid job 1
  and left job 2 Held. The ticket knew of the overlap, and asked only for the job's number.
- **Should a count that's typed but not entered be lost?** Type 2 over the Iwa wheel's 5, and reload
  or close the tab without leaving the field. Nothing asks, and the count stays 5. README.md
  promises that question only for a new part.
