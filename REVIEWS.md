# Reviews

## 2027-01-09, of 761e9d3

I drove the built page in Chromium by mouse, keys and touch, in windows from 320 to 844 pixels wide.
I tried doing things twice, held keys, drags that end off the strip, the help, spring, and 2,000
strings taken down. Six long runs of random strings, snaps, `X`, jumps and fresh starts each ended
with the same pixels, counts, news and strip as a run that never went back. Outside the page, the
project's own witness found nothing in 939 more winters of heavy meddling, and 60 winters left alone
all had fruit in spring. No proved rule failed, and nothing panicked.

### Bugs, worst first

All are in the first winter. The window is 800 by 500 pixels unless it says otherwise.

**1. Choosing a line of news twice drops all that's ahead, for good.**

- Input: bring a cold snap at tick 1,100, and pause at 1,200. Double-click the left end of "Karo
  gives up the mill tree…", at pixel (420, 24), with a tenth of a second between the clicks.
- Right: the story replays, and the page says "0:10 behind". README.md says that a line of news is
  for watching again, and that a jump drops nothing. The viewer didn't ask to try another way.
- Seen: the second click hangs a string, for 429 persimmons. The page is no longer behind, the snap
  is gone from the strip, and `]` can't get past tick 601.
- On a phone of 390 by 844, it isn't just the line's end. With the same winter, a double tap at
  (100, 150) hangs a string, and one at (290, 120) presses "Start afresh from here". Both lose the
  snap and all that's ahead.
- A double click on "Back to now" also hangs a string. Press `[` at tick 1,200 of a winter that's
  left alone, and double-click it. There are 427 persimmons, where there should be 415.

**2. `X` takes another string than the one whose owner is being watched.**

- Input: tap (480, 20) at tick 60. Pause at 400, press `X`, and tap (480, 20) and then (280, 168).
  Pause at 900, and tap the right-hand string at (480, 152). The card says "Kaki, owner of a string",
  and Kaki's ring is centered on that string and holds nothing else. Press `X`.
- Right: Kaki's string goes. The ticket says "If the viewer is watching the owner of a string that's
  still up, it takes that one", and README.md says that the card tells you who that is.
- Seen: the left-hand string goes, which is another bird's. Kaki keeps its string and its ring.
- It also happens with no string taken down beforehand. Tap (740, 296) at tick 60, (792, 296) at 660
  and (280, 168) at 19,700. Press `O` until the card says "Riro, owner of a string". Riro is sitting
  on the only string in its ring, but `X` takes the one across the village. README.md does except a
  neighbor that has stretched around a string, but Riro has no other, and its card is the same as
  any string's owner's.

**3. On a phone, the bird's card and other panels cover each other.**

- Input: at 568 by 320, press `O` and then `[` at tick 1,200. Or at 320 by 568 or 390 by 844, watch
  a bird as spring comes.
- Right: each can be read. README.md says that the page says how far behind you are, and that the
  card shows what the bird is doing.
- Seen: in the first, the card covers "0:10 behind" and most of both buttons beside it. In the
  second, the farewell covers all of the card but its heading. At 667 by 375 nothing overlaps, but
  the panels hide nearly all of the village, and the watched bird too.

### For the owner to decide

- Holding `X` down repeats it. With four strings up, one held press took all four.
- A string that's hung at night gets a resting bird up to claim it, though README.md says that birds
  doze and only finish what they were doing. Tap (280, 168) at tick 2,300, and "Toki claims a
  string" before dawn.
- README.md says that strings that were taken down slow the page. After 2,000, a jump took about
  0.3 seconds here. A viewer is unlikely to get that far.
