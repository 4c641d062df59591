# Reviews

## 2027-01-09, of 09a095a

I drove the built page in headless Chromium, by mouse, keyboard and touch, in one window and in two.
The Iwa set and the steel set are those of the ticket: the Iwa Trail 16×7.0J +35 and the Hagane
Steel 16×6.5J +40, each on the Midori Eco 205/55R16, for the Nagare. Large books were written
straight into storage, as copies of a job that the page had saved.

These showed no fault:

- 150 random stocks and limits, over all six cars. The number of sets, and the price and figures in
  884 listed rows, matched separate arithmetic.
- 213 random holds, fittings, releases, Undos, restores and presses of Hold again in two tabs,
  against a separate model.
- Odd numbers, names and plates, double clicks, typing while another tab saves, a saved stock that's
  cut short or damaged, 600 lines a shelf, Jobs at 320 to 1,100 px wide, and printing in dark mode
  or with a message showing.

I couldn't provoke the failed save that README.md describes for a tab from before a new release.

### Bugs, worst first

**1. In a stock list that's sorted by count, a count's up arrow changes another line.**

- Input: with the sample stock, pick the Mame 660, open Wheel stock and click the "In stock"
  heading. The first row is the Takumi Mesh 17×7.0J +45, with 2. Click its up arrow twice without
  moving the mouse, 0.2 s or 0.7 s apart.
- Right: that line has 4, and no other changes. README.md says that a change to one line leaves the
  others as they're saved.
- Seen: it has 3. The second click lands on the Takumi Mesh 16×5.0J +45, whose count goes from 3 to
  4 and is saved with no message. The Finder then has 12 sets in place of 11, and offers that wheel
  at ¥169,600 though the garage has only three.

**2. With a long book, a save in one window wipes out one made up to 0.1 s earlier in another.**

- Input: a book of 3,500 jobs, of which the last is the Iwa set for AB 12, Released. In one window,
  type 30000 as the Iwa wheel's price and leave the field. In another, press Hold again 80 ms later.
  A script timed these, but it's about the length of one click on a window alongside, which leaves
  the field on the way down and presses the button on the way up.
- Right: both changes are saved, or one is refused. README.md, as reviewed, allows a loss only
  "within a few milliseconds", and gives room for about 4,000 jobs.
- Seen: the job is held, and the price goes back to ¥23,100 with no message. That happened in 4 of 4
  tries at 80 ms, 2 of 2 at 100 ms, and none at 135 ms or more. With 2,000 jobs it happened at
  50 ms, and with one job it didn't at 20 ms.
- Also seen, with 3,500 jobs: hold the Iwa set for EF 56 in one window, and press Hold again in the
  other 50 ms later. Both say that their job is held, from five wheels, and EF 56's job 3501 isn't
  in the book after a reload.

**3. After damaged shelves are restored beside a long book, no set can be held.**

- Input: a book of 3,100 jobs, with one line's saved count changed to -1, so that the stock can't be
  read. Restore the sample stock, reload, and hold the steel set for a new plate.
- Right: it's held, as job 3101. The page says to restore, README.md says that this keeps the book,
  and the same page saved 4,560 such jobs when nothing had been damaged.
- Seen: the restore succeeds, and then the hold is refused because "this browser's storage is full
  or turned off". It's the same with 4,000 jobs. With 3,000 the hold is saved.

**4. The first job after a change of time zone gets the old zone's date.** It's minor.

- Input: with the page open, and a job already made, change the zone through DevTools from
  Pacific/Pago_Pago (January 8) to Asia/Tokyo (January 9). Wait 12 s, and hold a set.
- Right: 2027-01-09. README.md dates a job in the time zone where the change was made.
- Seen: 2027-01-08. The change after that one has the right date, and so does one after a reload.

### For the owner to decide

- **Should a plate's hyphen count?** 品川 300 あ 12-34 was given four holds at once, typed with
  `12-34`, `12ー34`, `12−34` and `1234`. A Japanese keyboard's hyphen key often gives ー. Searching
  for any one of `12-34`, `12ー34` and `1234` misses the others.
- **Should Undo appear under the finger?** On a phone (390×844 or 360×740) it comes up just where
  "Fit this set" was. A second tap 0.45 s later undoes the fitting and clears the message, so the
  parts are counted as in stock again. Taps up to 0.3 s apart are safe.
- **Should a retyped part stop Hold again?** Release the Iwa set, remove its wheel, and add eight of
  it as "IWA Trail". Hold again says that fewer than four are free, and adding "Iwa Trail" is
  refused as already listed. README.md has the rule, but the message doesn't point to the spelling.
- **Should a full book stop everything?** At 4,560 jobs, releasing a hold and correcting a count
  were refused too, where README.md names only holding and fitting. With storage nearly full, a
  fitting was saved and its Undo was refused, which left the job Fitted for good.
- **Should a sheet say that its limits aren't saved?** With storage full, change the fender limit
  from -2 to 0. The held Iwa set's sheet then prints as within the limits, with no warning on
  paper, though the saved limit rules it out. Fitting by unsaved limits is refused, as it should be.
- **Is it still all right for a crash to lose a hold?** I killed Chromium 2 s after "Job 1 is held",
  and the job was gone on restarting. README.md warns of this.
