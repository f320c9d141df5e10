# Reviews

## 2027-01-08, after pins (1a05a4f)

Both bugs were seen in the release build, in Chromium at 390 by 800 with an emulated touch screen. Neither was tried on a real phone.

### 1. On a slow phone, a long press picks the door and doesn't pin it

- **Input.** Slow Chromium's CPU six times (`Emulation.setCPUThrottlingRate`). In free play in maze 1, with fast forward on, rest a finger on door 4, at (335, 642), for 0.6 seconds, and lift it.
- **Right answer.** The door is pinned and isn't picked. README.md and the ticket go by "half a second of real time", and the ticket's case 6 is a touch of 0.6 seconds on a phone in fast forward.
- **What it did.** Half of the touches left no pin. Such a touch picks the door, so the door that the player wanted to keep is the next to turn. The events' own timestamps were 0.6 seconds apart each time.

| CPU slowed | Fast forward | Frames a second | Touch | Pinned, of 10 |
|-|-|-|-|-|
| 4 times | on | 44 | 0.6 s | 9 |
| 6 times | on | 24 | 0.6 s | 5 |
| 8 times | on | 10 | 0.6 s | 1 |
| 10 times | on | 8 | 0.6 s | 0 |
| 10 times | on | 7 | 0.8 s | 7 |
| 10 times | off | 21 | 0.6 s | 8 |

The GPU's draw calls were skipped, so that the software GPU didn't set the pace. At full speed the touch pinned the door.

### 2. A finger that's on the maze at dawn presses the card's button as it lifts

- **Input.** Leave night 1 alone. A fifth of a second before dawn, put a finger on the maze at (233, 457), and lift it a third of a second later. As a page test:

      tab = open_night(1, viewport: tall)
      wait_for_tick(tab, 10788)
      tab.finger_down(css("canvas"), 233.0, 457.0)
      wait(330ms)
      tab.finger_up()
      wait(100ms)
      expect tab.texts(css("#dawn h2")) == ["Night 1 is lost"]

- **Right answer.** Dawn calls the press off, lifting the finger does nothing, and the card stays. README.md says that "the card stays until one of its offers is taken", and this press began before there was a card. With a mouse, the card does stay.
- **What it did.** The lift pressed "Play again". The card went after a moment, and night 1 was running again from 3:00. After a win, a finger at (150, 457) started night 2 in the same way.
- A press on a door does it too, as in the ticket's case 7. In night 7, door 6, at (220, 443), lies under "Play again". A best result is still saved, but any other is gone before it can be read.

### For the owner to decide

- **Two windows can lose a win.** README.md names this gap. I timed two windows to reach night 1's dawn together, with 799 and 576. In one try of three, 576 was what stayed saved, though the other card said that the night was won and gave no warning. Chance would very seldom do this.
- **Scouts can take most of a night to find sugar.** README.md names this too. In mazes 1 to 200, sugar that was put far behind a warning took over 100 seconds to find in 17, and 236 seconds in the worst. A night lasts 180.
- **A pin can hide a heap's count.** In maze 1 in a wide window, put a heap in the room just above door 2's post, and pin that door. The pin covers the whole number. Above a door that's lit, the label covers the dial.

### What else was tried, and held

- The ticket's cases 1 to 4 in real time in Chromium, with their exact totals, and case 6 at full speed.
- Sliding off a door onto the bottom bar, a right click, Caps Lock, keys under each dialog, a dialog opened during a drag, Escape again and again at dawn, and windows from 320 by 568 to 568 by 260.
- Seven kinds of odd or damaged saves, a browser that refuses all storage, and a reload after a win.
- Seventy nights of random presses, drags, keys and pins. Each tick was checked for lost ants or grains, a pinned door turning, a worker passing a sign, and wrong prices or sparks.
- An hour left alone in each of 14 mazes, where deliveries never stopped for a minute. A quarter of an hour with all doors pinned, in 168 settings, where the longest wait for a delivery was 113 seconds while sugar and workers were in reach. In 364 settings of pinned doors, no sign went up on a road to sugar or a way home.
- Mazes 1 to 3,000 were all dug, with 127 rooms and a place for each heap.
