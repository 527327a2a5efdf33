# Reviews

The five bugs in the two reviews of 2027-01-09 have since been fixed. Their other points stand.

## 2027-01-09, at 319033a

I drove the page in Chromium with a mouse, keys and emulated touch, at seven window sizes and at 8 to
120 frames a second. I tried double clicks, two fingers, dialogs opened during a drag, two tabs with
a fresh start, a reload, full and blocked storage, a lap, apples through the axis, and 20 minutes
from outside. I also ran 45 random visits of 300 commands each through the rules. None panicked, and
she was never off the screen for more than 8 frames. I found nothing wrong with the straight falls,
the basins, the lap or where a skip ends.

### Bugs, worst first

**1. A double click on "Take me there", Skip or Stop sends her somewhere that nobody chose.** Each
case starts at the inn, at 1280x800, with 120 ms between the presses.

| Input | Right | What it did |
|-|-|-|
| G, and a double click on The Paper Moon's "Take me there" | She heads for the moon | "To 3 Fountain Street · 8 m" |
| The same for The Leaning Fountain | She heads for the fountain | "To 33 Fountain Street · 51 m", the other way |
| The same for The Same Door | She walks a lap | The lap is dropped, for "To Fountain Street · 0 m" |
| Set off for The Paper Moon, and a second later double click Skip | She rests at the moon | She leaves it at once: "To Meadow End · 105 m" |
| The same with Stop | She rests | "To Orchard Row · 111 m" |

Both presses were aimed at the button. README.md says that the guidebook leads her to the sight, and
that a skip leaves her there at rest. A double tap on Skip does the same at 390x800 and 667x375. A
double click on Skip for the hub, where another button takes its place, is harmless.

**2. On a touch screen, Jump, Toss and Drop do nothing while a walk button is held.** At 390x800,
hold "Walk with the spin" with one finger, and tap Jump with another.

- Right: she jumps and keeps her walking speed, as README.md says and as she does with → and J. The
  button looks enabled, and this is how a phone makes a running jump.
- What it did: she walked on, and no jump came, even once the first finger was lifted. "Toss an
  apple" and "Drop an apple" let go of nothing. Each works when it's tapped alone. I saw this with
  Chromium's emulated touch, and had no real phone.

**3. Whether she collects The Long Way Down in passing depends on the frame rate.** With an empty
guidebook, press H and S, and then take The Paper Moon's "Take me there" and let her walk. She
crosses Spiral Parade at 180 m, which is 9.9 m from that sight's viewpoint.

- Right: the same walk earns the same sights. README.md says that a sight is visited from within
  10 m on its own street, "even in passing", so the book should say 3/14. She does collect it if she
  stops on that crossing.
- What it did: 2/14, without The Long Way Down, at 30, 60 and 120 frames a second and on the
  browser's own clock. At 8, 50 and 100 it was 3/14.

### For the owner to decide

- **A short upright phone hides what's overhead.** README.md names this gap, but it isn't only the
  drum's edge. At 390x664, "Spot a house" picks a house that's wholly behind the panels. In a jump
  from 44 m up the spoke, the panels hide the mark too, even with "Look up" on.
- **A small desktop window has no such note.** At 800x500 with the whole drum in view, the panels
  cover its left side.
- **A guidebook that can't be saved gives no warning.** With storage full or blocked, the page still
  says "New in your guidebook", though nothing is kept for the next visit. A test shows that carrying
  on is deliberate.

## 2027-01-09, at 483a8e3

I looked where the review above didn't, with the released site in Chromium. I tried single taps on
the town, keys in the dialogs and after a button has gone, Caps Lock and other keyboard layouts, dark
mode, a damaged save, and a tab that's frozen or left and then returned to. I checked the panels at
23 window sizes, and looked at all eight sights on both phones and at every page of the guidebook.
About 29,000 random keys, clicks, drags, waits and resizes on the painted page gave no panic and no
garbled report. Touch was emulated, as I had no real phone. I didn't try the three bugs above again.

### Bugs, worst first

**1. One tap on the town can also press Skip, Stop or "Forget that house".** It happens where that
button is about to appear. Each case starts at the inn with an empty guidebook, and is one tap of one
finger on the picture, with no button there beforehand. Points are pixels from the top left.

| Input | Right | What it did |
|-|-|-|
| At 390x800, tap the house overhead at (310, 120) | She sets off for 16 Orchard Row | She's at its door at once, and the book has The House Overhead |
| At 390x800, tap (362, 120) | She sets off for Orchard Row | She stays at the inn |
| At 667x375, tap (108, 130) | She sets off along Fountain Street | She's there at once |
| At 667x375, tap (160, 130) | She sets off for the swings | She stays at the inn |
| At 667x375, press H, Escape and U, wait 2 s, and tap (160, 183) | She sets off, and 20 Fountain Street stays pinned | She sets off, and the pin is gone |

README.md says that a tap on a house or a spot takes her there, and the ticket says that "a visitor
who never skips gets about just as she does today". A mouse click at the first four points does the
right thing. On an upright phone these points are among the houses overhead, which the inn's welcome
asks her to pick. The first case is the same for a press of 30 ms or 300 ms, and Skip and Stop do
this at 1024x768 too. It takes no second press, so it isn't the double click above.

**2. A tab that was away during "Start fresh" puts an erased oddity in the new guidebook.** In tab A,
press R and S, so that she rests at the hub, and then go to another page. In tab B, start a fresh
guidebook, and press H and S. In tab A, press the browser's Back button.

- Right: 1/14, with The House Overhead alone, as it is if tab A stays on the page. README.md says that
  "Start fresh" reaches every open tab, and that waiting doesn't collect the hub until she has left it
  and come back.
- What it did: with no key pressed, tab A said "New in your guidebook: The Still Center", and saved
  2/14. It does the same if tab A stays on the page but the browser freezes it, as it may a
  background tab. If tab B has collected nothing yet, Back rightly leaves the book empty.

### For the owner to decide

- **The hub that shows on the first screen can't be clicked.** At 1280x800, the plainest spoke and
  hub are Orchard Row's, and her own hub is off the screen. A click on that hub, at (640, 83), gives
  "To 20 Meadow End · 299 m". README.md does say that only her own street's spoke takes a click.
- **The guidebook still parts a number from its unit.** At 1280x800 and 1920x1080, The Long Way Down
  breaks its line inside "209.7 m", and at 667x375 Slantwise Falls does inside "16.7 m". The ticket
  named only reports, journeys and plaques.
- **Calling off an aim also stops her.** Press L, Shift+↑ and Escape, and she stops walking her lap.
  README.md says only that Escape calls off the throw.
- **On a short phone on its side, the toolbar covers the end of a report.** Press H and T, and 3 s
  later R, so that a journey, a pin and a report all show. That's 24 pixels at 568x320, and 44 at
  640x280. It's clear at 667x331.
