# Reviews

## 2027-01-08, after pins (1a05a4f)

Both bugs were seen in the release build, in Chromium at 390 by 800 with an emulated touch screen. Neither was tried on a real phone.

### 1. On a slow phone, a long press picks the door and doesn't pin it

- **Input.** Slow Chromium's CPU six times (`Emulation.setCPUThrottlingRate`). In free play in maze 1, with fast forward on, rest a finger on door 4, at (335, 642), for 0.6 seconds, and lift it.
- **Right answer.** The door is pinned and isn't picked. README.md and the ticket go by "half a second of real time", and the ticket's case 6 is a touch of 0.6 seconds on a phone in fast forward.
- **What it did.** Half of the touches left no pin. Such a touch picks the door, so the door that the player wanted to keep is the next to turn. The events' own timestamps were 0.6 seconds apart each time.

| CPU slowed | Fast forward | Frames a second | Touch | Pinned, of 10 |
|-|-|-|-|-|
| 4 times | on | 44 | 0.6 s | 9 |
| 6 times | on | 24 | 0.6 s | 5 |
| 8 times | on | 10 | 0.6 s | 1 |
| 10 times | on | 8 | 0.6 s | 0 |
| 10 times | on | 7 | 0.8 s | 7 |
| 10 times | off | 21 | 0.6 s | 8 |

The GPU's draw calls were skipped, so that the software GPU didn't set the pace. At full speed the touch pinned the door.

### 2. A finger that's on the maze at dawn presses the card's button as it lifts

- **Input.** Leave night 1 alone. A fifth of a second before dawn, put a finger on the maze at (233, 457), and lift it a third of a second later. As a page test:

      tab = open_night(1, viewport: tall)
      wait_for_tick(tab, 10788)
      tab.finger_down(css("canvas"), 233.0, 457.0)
      wait(330ms)
      tab.finger_up()
      wait(100ms)
      expect tab.texts(css("#dawn h2")) == ["Night 1 is lost"]

- **Right answer.** Dawn calls the press off, lifting the finger does nothing, and the card stays. README.md says that "the card stays until one of its offers is taken", and this press began before there was a card. With a mouse, the card does stay.
- **What it did.** The lift pressed "Play again". The card went after a moment, and night 1 was running again from 3:00. After a win, a finger at (150, 457) started night 2 in the same way.
- A press on a door does it too, as in the ticket's case 7. In night 7, door 6, at (220, 443), lies under "Play again". A best result is still saved, but any other is gone before it can be read.

### For the owner to decide

- **Two windows can lose a win.** README.md names this gap. I timed two windows to reach night 1's dawn together, with 799 and 576. In one try of three, 576 was what stayed saved, though the other card said that the night was won and gave no warning. Chance would very seldom do this.
- **Scouts can take most of a night to find sugar.** README.md names this too. In mazes 1 to 200, sugar that was put far behind a warning took over 100 seconds to find in 17, and 236 seconds in the worst. A night lasts 180.
- **A pin can hide a heap's count.** In maze 1 in a wide window, put a heap in the room just above door 2's post, and pin that door. The pin covers the whole number. Above a door that's lit, the label covers the dial.

### What else was tried, and held

- The ticket's cases 1 to 4 in real time in Chromium, with their exact totals, and case 6 at full speed.
- Sliding off a door onto the bottom bar, a right click, Caps Lock, keys under each dialog, a dialog opened during a drag, Escape again and again at dawn, and windows from 320 by 568 to 568 by 260.
- Seven kinds of odd or damaged saves, a browser that refuses all storage, and a reload after a win.
- Seventy nights of random presses, drags, keys and pins. Each tick was checked for lost ants or grains, a pinned door turning, a worker passing a sign, and wrong prices or sparks.
- An hour left alone in each of 14 mazes, where deliveries never stopped for a minute. A quarter of an hour with all doors pinned, in 168 settings, where the longest wait for a delivery was 113 seconds while sugar and workers were in reach. In 364 settings of pinned doors, no sign went up on a road to sugar or a way home.
- Mazes 1 to 3,000 were all dug, with 127 rooms and a place for each heap.

## 2027-01-08, a second look (07a58c9)

The code hasn't changed since the review above, so its two bugs stand. This one looked elsewhere, mostly with `stet build`'s site in Chromium, and with the GPU's draw calls skipped. Touch was emulated.

### 1. A double click on "Play" spends the night's sparks on a move that nobody asked for

- **Input.** In a window of 1280 by 800, with nothing saved, press "Nights", and double-click "Play" for night 1, at (755, 344). The clicks were 0.15 seconds apart. As a page test:

      tab = open_world(viewport: tall)
      tab.click("Nights")
      box = tab.bounding_box(css("#nights tbody button"))
      tab.click("Play night 1")
      wait(150ms)
      tab.point_at(css("canvas"), box.x + box.width / 2.0, box.y + box.height / 2.0)
      tab.pointer_down()
      tab.pointer_up()
      expect figures(tab)[3] == "10 of 20"

- **Right answer.** The night starts with 10 sparks and its heaps where they fell, as it does after one click. The player pressed a button twice, and chose no heap or room. README.md has a marker show the price before a move is paid for, and here it shows only for the length of a click.
- **What it did.** A heap jumped five rooms to where the button had been, and the night stood at 3:00 with 0 sparks of 20. Nothing said why. Of the seven "Play" buttons, in windows of 1280 by 800 and 1920 by 1080 and by a double tap at 390 by 800, 17 of 21 cost from 4 to 10 sparks.
- "Play again" on the card cost 8. So it isn't only the list.
- **It also happens in a night that's under way,** where only starting over gets the sparks back. At 1280 by 800 in night 1, a double click on the help's "Back to the ants" cost all 10, and one on the list's "Back" cost 8.

### For the owner to decide

- **Escape doesn't call off a move while a tooltip shows.** In a night, press `S` and Left, rest the mouse on "Fast forward" or Tab to a button, and press Escape. The tooltip goes, but the marker stays until a second Escape. README.md says that Escape calls a move off, though it's usual for a tooltip to take it first.
- **Holding `P` down pauses and resumes at each repeat of the key,** so a night may be running when it's let go. `H` ignores repeats.

### What else was tried, and held

- All seven nights left alone in Chromium, which gave the exact totals of the nights' ticket.
- 1,260 random steps in paused nights, with three fingers, keys, canceled touches and turns of the phone. Each of the 37 moves came on a lift or Enter, and cost just what its marker said.
- Starting a night and moving a marker by the keys alone. The arrows reach every free room, for each heap of each night.
- One click or tap outside the list, which closes it and presses nothing under it. A right click during a drag, and a drag onto the buttons.
- Losing the GPU during a drag, and a crash of the browser's GPU process. The night went on with its pin and its sparks.
- Leaving the page and coming back by the Back button, which took in a result that had been saved meanwhile.
- Half an hour of the colony's time, 100 new mazes, 100 resizes, and windows from 1 by 1 to 9,000 by 300. Nothing panicked, the script's memory stayed under 6 MB, and old textures were freed.
