# Reviews

## 2027-01-09, of 761e9d3

I drove the built page in Chromium by mouse, keys and touch, in windows from 320 to 844 pixels wide.
I tried doing things twice, held keys, drags that end off the strip, the help, spring, and 2,000
strings taken down. Six long runs of random strings, snaps, `X`, jumps and fresh starts each ended
with the same pixels, counts, news and strip as a run that never went back. Outside the page, the
project's own witness found nothing in 939 more winters of heavy meddling, and 60 winters left alone
all had fruit in spring. No proved rule failed, and nothing panicked.

### Bugs, worst first

All are in the first winter. The window is 800 by 500 pixels unless it says otherwise.

**1. Choosing a line of news twice drops all that's ahead, for good.**

- Input: bring a cold snap at tick 1,100, and pause at 1,200. Double-click the left end of "Karo
  gives up the mill tree…", at pixel (420, 24), with a tenth of a second between the clicks.
- Right: the story replays, and the page says "0:10 behind". README.md says that a line of news is
  for watching again, and that a jump drops nothing. The viewer didn't ask to try another way.
- Seen: the second click hangs a string, for 429 persimmons. The page is no longer behind, the snap
  is gone from the strip, and `]` can't get past tick 601.
- On a phone of 390 by 844, it isn't just the line's end. With the same winter, a double tap at
  (100, 150) hangs a string, and one at (290, 120) presses "Start afresh from here". Both lose the
  snap and all that's ahead.
- A double click on "Back to now" also hangs a string. Press `[` at tick 1,200 of a winter that's
  left alone, and double-click it. There are 427 persimmons, where there should be 415.

**2. `X` takes another string than the one whose owner is being watched.**

- Input: tap (480, 20) at tick 60. Pause at 400, press `X`, and tap (480, 20) and then (280, 168).
  Pause at 900, and tap the right-hand string at (480, 152). The card says "Kaki, owner of a string",
  and Kaki's ring is centered on that string and holds nothing else. Press `X`.
- Right: Kaki's string goes. The ticket says "If the viewer is watching the owner of a string that's
  still up, it takes that one", and README.md says that the card tells you who that is.
- Seen: the left-hand string goes, which is another bird's. Kaki keeps its string and its ring.
- It also happens with no string taken down beforehand. Tap (740, 296) at tick 60, (792, 296) at 660
  and (280, 168) at 19,700. Press `O` until the card says "Riro, owner of a string". Riro is sitting
  on the only string in its ring, but `X` takes the one across the village. README.md does except a
  neighbor that has stretched around a string, but Riro has no other, and its card is the same as
  any string's owner's.

**3. On a phone, the bird's card and other panels cover each other.**

- Input: at 568 by 320, press `O` and then `[` at tick 1,200. Or at 320 by 568 or 390 by 844, watch
  a bird as spring comes.
- Right: each can be read. README.md says that the page says how far behind you are, and that the
  card shows what the bird is doing.
- Seen: in the first, the card covers "0:10 behind" and most of both buttons beside it. In the
  second, the farewell covers all of the card but its heading. At 667 by 375 nothing overlaps, but
  the panels hide nearly all of the village, and the watched bird too.

### For the owner to decide

- Holding `X` down repeats it. With four strings up, one held press took all four.
- A string that's hung at night gets a resting bird up to claim it, though README.md says that birds
  doze and only finish what they were doing. Tap (280, 168) at tick 2,300, and "Toki claims a
  string" before dawn.
- README.md says that strings that were taken down slow the page. After 2,000, a jump took about
  0.3 seconds here. A viewer is unlikely to get that far.

## 2027-01-09, of 8f2f61b

The code is as it was for the review above, so I looked elsewhere, and mostly at whether the page's
words are true. I also read the earlier tickets in the history. In Chromium I tried other keyboard
layouts and mouse buttons, two fingers, keys while the help is open, dark and forced colors, windows
from 1 to 5,120 pixels wide, and losing the GPU during a drag on the strip. Phones and keyboards
were emulated.

Memory stayed near 10 MB over eight winters, and a jump took under 0.2 seconds on a CPU slowed six
times. None of 9,065 readings of an owner's card had its cost above its saving. Outside the page,
200 winters of strings and snaps ended with the same figures as before a string could be taken
down, and in 396 more no bird or flock got stuck. No proved rule failed, and nothing panicked.

### Bugs, worst first

All are in the first winter, in a window of 800 by 500 pixels.

**1. The news tells of raids at a string that was taken down minutes ago.**

- Input: tap (120, 168) at tick 60, press `X` at tick 1,500, and play to tick 12,326.
- Right: the news names no string, since none has been up for three minutes and the button is
  grayed out. A claim may outlive its string, but the ticket in 4d42857 says that "the news and the
  farewell say only what happened". Riro is guarding the edge of the lane tree.
- Seen: "A flock of 7 falls on Riro at a string", and at tick 12,955 "A flock of 7 finds no room at
  a string". Choosing the first shows "Riro, owner of a string". With the tap at (680, 168), tick
  14,446 has "Sabo gives up a string after spending 0.1 bites to save none".

**2. `[` does nothing on a keyboard that needs Option to type it.**

- Input: pause at tick 3,600, and type `[` as a German Mac does, with Option and 5, or a French one,
  with Option, Shift and `(`. The page gets the key "[" with Alt held.
- Right: tick 3,000, and "0:10 behind". README.md says that the keys can do all that a mouse can,
  and the brackets are the only keys that move along the strip.
- Seen: it stays at tick 3,600. A `[` that's typed with AltGr works, unless the browser also reports
  Ctrl and Alt.

**3. The farewell leaves out a bird that left hungry.**

- Input: bring cold snaps at ticks 22,500, 24,000 and 25,500. At tick 26,700, tap (773, 294) to
  watch the bird named Same, and play on to spring. All the fruit is gone. Same's reserve runs down
  to exactly nothing, and at tick 27,168 its card says "Leaving the village". It doesn't come back.
- Right: "76 had to leave hungry", since that many birds set off with no energy left. README.md says
  that the farewell counts each bird that left hungry once.
- Seen: "The village saw 4 thrushes through to spring, and 75 had to leave hungry." Same is in
  neither number. A bird was missed in 6 of 376 winters that had from one to four snaps in a row.

**4. The card says that a starving bird isn't hungry yet, and that a flying one is dozing.**

- Input: watch Same as in bug 3. Or leave the winter alone, and tap (563, 393) at tick 5,200.
- Right: the card says what the bird is doing, as README.md promises. Same is hungry and can find no
  food, and Rina is flying to a perch.
- Seen: Same is "Resting until it's hungry" right up to tick 27,167, above "In reserve 0.0 bites",
  and then leaves. Rina is "Dozing until dawn" in full flight.

### For the owner to decide

- A string can land far from the tap, and out of sight, though README.md says "near your tap". At
  tick 60, a tap at (48, 480) hangs it 200 pixels away. Zoom right in on that spot first, and it
  isn't in the picture at all. On a phone of 390 by 844 with no zoom, a tap at (380, 730) shows only
  one of its poles. It looks as if the tap did nothing, yet it would drop all that's ahead.
- While paused, the camera doesn't turn to a watched bird. On that phone, pause at tick 600 and
  press `O`. The card is Karo's, but Karo and the mill tree are off the screen.
