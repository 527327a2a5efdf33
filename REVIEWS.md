# Reviews

## 2027-01-09, at 319033a

I drove the page in Chromium with a mouse, keys and emulated touch, at seven window sizes and at 8 to
120 frames a second. I tried double clicks, two fingers, dialogs opened during a drag, two tabs with
a fresh start, a reload, full and blocked storage, a lap, apples through the axis, and 20 minutes
from outside. I also ran 45 random visits of 300 commands each through the rules. None panicked, and
she was never off the screen for more than 8 frames. I found nothing wrong with the straight falls,
the basins, the lap or where a skip ends.

### Bugs, worst first

**1. A double click on "Take me there", Skip or Stop sends her somewhere that nobody chose.** Each
case starts at the inn, at 1280x800, with 120 ms between the presses.

| Input | Right | What it did |
|-|-|-|
| G, and a double click on The Paper Moon's "Take me there" | She heads for the moon | "To 3 Fountain Street · 8 m" |
| The same for The Leaning Fountain | She heads for the fountain | "To 33 Fountain Street · 51 m", the other way |
| The same for The Same Door | She walks a lap | The lap is dropped, for "To Fountain Street · 0 m" |
| Set off for The Paper Moon, and a second later double click Skip | She rests at the moon | She leaves it at once: "To Meadow End · 105 m" |
| The same with Stop | She rests | "To Orchard Row · 111 m" |

Both presses were aimed at the button. README.md says that the guidebook leads her to the sight, and
that a skip leaves her there at rest. A double tap on Skip does the same at 390x800 and 667x375. A
double click on Skip for the hub, where another button takes its place, is harmless.

**2. On a touch screen, Jump, Toss and Drop do nothing while a walk button is held.** At 390x800,
hold "Walk with the spin" with one finger, and tap Jump with another.

- Right: she jumps and keeps her walking speed, as README.md says and as she does with → and J. The
  button looks enabled, and this is how a phone makes a running jump.
- What it did: she walked on, and no jump came, even once the first finger was lifted. "Toss an
  apple" and "Drop an apple" let go of nothing. Each works when it's tapped alone. I saw this with
  Chromium's emulated touch, and had no real phone.

**3. Whether she collects The Long Way Down in passing depends on the frame rate.** With an empty
guidebook, press H and S, and then take The Paper Moon's "Take me there" and let her walk. She
crosses Spiral Parade at 180 m, which is 9.9 m from that sight's viewpoint.

- Right: the same walk earns the same sights. README.md says that a sight is visited from within
  10 m on its own street, "even in passing", so the book should say 3/14. She does collect it if she
  stops on that crossing.
- What it did: 2/14, without The Long Way Down, at 30, 60 and 120 frames a second and on the
  browser's own clock. At 8, 50 and 100 it was 3/14.

### For the owner to decide

- **A short upright phone hides what's overhead.** README.md names this gap, but it isn't only the
  drum's edge. At 390x664, "Spot a house" picks a house that's wholly behind the panels. In a jump
  from 44 m up the spoke, the panels hide the mark too, even with "Look up" on.
- **A small desktop window has no such note.** At 800x500 with the whole drum in view, the panels
  cover its left side.
- **A guidebook that can't be saved gives no warning.** With storage full or blocked, the page still
  says "New in your guidebook", though nothing is kept for the next visit. A test shows that carrying
  on is deliberate.
