# The No Entry Scent

This is a game about ants that must cope when yesterday's warnings become wrong. They forage in a moonlit maze, which the browser draws by WebGPU. An ant that finds sugar lays a golden trail on its way home, and one that comes back empty leaves a violet "no entry" sign at the fork. Doors keep swinging, so a sign can go on barring a road that has become good. Workers obey it anyway, and only a few cyan scouts go where they're told not to. You move the sugar and choose which door turns next, to keep the deliveries flowing.

## Running and playing it

    stet run              # serves the game at http://127.0.0.1:8080
    stet test             # needs Chromium, for the tests that open the page
    stet test --scripts   # also presses a busy page, in real time
    stet prove            # proves the claims

Open that address in a browser that has WebGPU, and win your first night:

1. Press `L` to list the nights, and click "Play" for night 1. You have three minutes to deliver 700 grains.
2. Press `H` once in the first 15 seconds, before any door has turned. A blue pin appears on the door that was lit.
3. Wait for dawn, or press `F` to get there three times as fast. The card says "Night 1 is won" and "799 of 700 grains delivered". Without that pin, you'd have lost with 576.

| To do this | With the mouse or a finger | With keys |
|-|-|-|
| Move a heap of sugar | Drag it, or press a lane to fetch the nearest one | `S` lifts a heap and the arrows carry it. In a night, Enter pays |
| Let go, or call off a move | | Escape |
| Pick the door that turns next | Press it briefly | `D` |
| Pin a door as it stands | Hold a press on it | `H` pins the lit door |
| Free a pinned door | Hold a press on it | `U` frees them all |
| Pause, fast forward, or dig a new maze | Use the buttons | `P`, `F`, `N` |
| Open the nights or the help | Use the buttons | `L`, `?` |

## The rules

The colony moves in ticks, 60 to the second. Times are the colony's, apart from those of presses, reasons and saving, which are real. Below ten frames a second, the colony slows down with the page.

### Ants and signs

- There are 120 ants, and eight of them are scouts. An ant never jumps or gets into a wall. It pauses for at most a second on entering a room, and then leaves by an open branch if there is one.
- **An ant marks a branch as bad only after trying it and returning empty.** It does so at a fork or the nest, if it's *disappointed*, which means that it knows of nothing unwarned down there. Being turned back by a door counts as trying.
- **Workers avoid a warned branch whenever an unwarned one is open,** even with a grain. The way that a worker came counts as open, so it turns back if everything ahead is warned. If every way is warned, it goes on past a sign without waiting. It ignores the back of a sign, and leaves that sign standing.
- An ant's *way home* is the shortest way to the nest by open passages, judged afresh whenever it leaves a room. A worker's also avoids every sign that would face it. An ant with a grain takes the first step of its way home, and either will do if two are equally short.
- An ant that has no way home keeps its grain. It wanders if it's shut in, and otherwise heads for the nest until a sign turns it aside.
- Only the way home is marked. When an ant has set out along its first step and come through with its grain, it lays gold on that passage, and a scout also bursts the signs at both ends. Gold otherwise only fades, unless a new sign covers it.
- A sign lasts for 100 seconds unless a scout bursts it. One that runs out doesn't burst.
- Scouts go past signs to look for sugar, though a worker may find it first.

### Sugar

- A heap loses one grain to each empty ant that enters its room. The ant keeps that grain until it enters the nest, where it counts once. When a heap runs out, a fresh one falls somewhere awkward.
- A heap can go in any room but the nest, its neighbors and another heap's room. A drag goes to the free room that's nearest the pointer. An arrow key goes to the first free room in that direction, passing over the nest or another heap.
- Of several fingers, only the last to land can drag.

### Doors and pins

- Every 15 seconds the lit door turns, shutting one passage from both ends and opening another. It then goes to the back of the queue, so that doors which are left alone take turns. **Turning a door never destroys an ant or a grain.**
- A shut door turns back an ant that hasn't yet reached it, which an ant does about a third of the way along the passage.
- A maze is connected, and turning any one door leaves it so. No door shuts the passage that another has opened, but several together can shut sugar or ants away until one turns back.
- A door that's picked goes to the front of the queue, and is freed if it's pinned. `D` picks the next door by number that isn't pinned, so it does nothing when seven are.
- A pinned door leaves the queue and never turns, and the others keep their order. A door that's freed without being picked joins the back. Several join in the order in which they were pinned.
- The last free door can't be pinned, so one door always turns. Trying changes nothing, and the reason shows above the door for four seconds, or until a door is freed or picked.
- Picking, pinning and freeing cost nothing, and change no ant, sign or heap. They work in free play and in a night, paused or not. Holding `H` down pins just one door.

### Presses

A press is timed by when the finger or button really went down and up, however busy the page is.

- A press on a door that lasts for half a second pins or frees it. That shows before the finger lifts, and the release does nothing more. The browser opens no menu for it, though a right click still does.
- A shorter press picks the door as it's released. If a busy page has meanwhile shown it as long, the page takes that back.
- A press on a door is called off by sliding off it, a canceled touch, Escape, a second press, lifting a heap, opening the list or the help, or dawn. Sliding back doesn't revive it, and a slip of up to a fifth of a room never counts as sliding off.
- After a click or a tap closes the help, the list or the card, a press that begins on the maze within half a second does nothing, however long it lasts. A click outside the help or the list counts as closing it. Keys work at once, and there's no wait after Escape or Enter closes a dialog.
- A press that began on the maze never works a button, and one that began before a dialog appeared does nothing to it, though a fresh tap works at once. A dialog has appeared once the page has put it up, which is a moment before the screen shows it.

### Free play

- The page opens in free play, where a heap moves as it's dragged and costs nothing. A heap that's held is still held after the help or the list has been closed.
- Keep 240 grains a minute coming, and the garden flowers outward from the nest.
- "New maze" and a reload start afresh, with no score and no pins. So does "Free play" in the list, in the maze on show.

### Nights

- There are seven nights. The list gives their quotas and best results, and each after the first is locked until the one before is won. Night 1's quota is 700 grains, and each later one is 150 more.
- Night N is played in maze N, with a new colony and no pins, for exactly 180 seconds. It starts unpaused, and fast forward stays as it was.
- You may act while paused. A night stands still while the list or the help is open, and "New maze" does nothing during one.
- A night starts with 10 sparks. Each sign that bursts gives one more, up to 20, and a spark is only shown when one is won.
- Moving a heap costs 2 sparks for each room of distance, ignoring walls and doors. The heap stays in its room, where ants go on taking from it, while a marker shows where it would go, the price, and whether you can pay. Releasing the pointer, or pressing Enter, pays and moves it.
- A move is refused if sparks are then too few, or if fresh sugar has fallen in the marker's room. That ends the hold and costs nothing. The reason stays by the room for four seconds, or until Escape, the list, the help or the end of another move, and a new marker hides it.
- A move is called off, at no cost, by Escape, lifting another heap, any new press on the maze, a canceled touch, the heap running out, opening the list or the help, or dawn. `D`, `H` and `U` don't call it off.
- The light warms over the last 20 seconds. At dawn the colony stops, and you can't change it. The night is won if the grains delivered reach the quota.
- A card gives the result, the quota and any new best, and after a win in night 7 says that all seven are won. It stays until you take one of its offers, which are the same night, the next if that's open, and the list. Escape opens the list, and closing that goes back to the card.

### Saved results

- The browser keeps each night's best result at dawn, won or lost. A first result is a new best, and a tie isn't. Free play records nothing, and nor does a night that's left before dawn.
- If what's saved can't be read, there are no results. If the browser won't save, the card says so and play goes on. The results then last until the page is left, or are saved once the browser allows it.
- Windows share their results, and keep the better of each. An open window that knows a better result saves it again within a second, even if what was saved has been erased or damaged. So to start afresh, close the game before clearing its data.

### What the page shows

- The bottom line forecasts what the lit door will do, or the door under the pointer, by adding up the steps to all the heaps. A heap's label says "behind a warning" if there's a sign on the shortest way to it.
- The top bar counts the ants that have a grain and no way home, from the room that they're in or last left. They're *shut in* if no open way leads to the nest, and otherwise *held up by a sign*. Each count shows while it's 10 or more, in place of the line under the title, or on a phone of the title.
- In a night, the top bar always has the night's number, the time left, the grains against the quota and the sparks, in place of the streaks and the graph.
- Those counts and figures don't hide the maze, the forecast or each other, and the reason for a refused pin doesn't hide the forecast.
- A pinned door has a blue pin on its post, on a phone too. A door's dial fills clockwise from twelve o'clock, and a sign's ring shrinks toward six, in a tall window as in a wide one.

## Limits

- Scouts can be slow. Sugar that's put far behind a sign is found within 40 seconds in about two mazes out of three, but about one time in ten it takes over 100, which can be most of a night.
- A pin can hide the count of a heap that's in the room just above its door.
- While a tooltip shows, Escape only closes that, so calling off a move takes a second Escape.
- Holding `P` down pauses and resumes at each repeat of the key.
- If a busy page shows a short press as long, and a turn or dawn comes before it hears of the lift, that isn't undone. A lit door that missed its turn takes the next, and after dawn no pin changes.
- A saved best can fall for a moment, since the browser has no lock on what it saves. It's lost for good if every window that knows it is closed or reloaded first. A frozen window only puts it right once it wakes, and a hidden one may be slow to notice that the browser will save again.
- Nothing has been tried on a real phone or a real GPU.

## What is proved, and what is only tested

A proof covers every input, but says nothing of a call that panics or never ends. Some indexes and sums are only checked at run time, and it isn't proved that digging a maze or searching it ends.

**Ants and signs.** A new colony is proved to have every ant in the nest, and nothing pinned, tried, marked or fetched. Every tick is proved to keep the rules above for how many ants there are, how they move, when a sign may and must go up, that workers heed signs, how long a sign lasts, and where gold is laid and signs burst. The ants move one after another, and three things are proved of each ant's own move but not of the whole tick: that it takes its way home and only then counts as on it, that a worker heeds a sign which was laid or burst earlier in the same tick, and that each burst is counted once. The counts of ants that are shut in and held up are proved to be exact.

It's only tested when an ant is disappointed, how much gold it lays, and which allowed branch it picks when it has no grain or no way home. So it's only tested that workers follow gold, that deliveries keep coming, that scouts find a reopened passage, and that no sign goes up on a road to sugar or a way home while the doors and heaps stay put.

**Sugar.** It's proved that every grain is in a heap, in an ant's jaws or in the nest, that grains only move as the rules say, and that a heap is only ever in a room that's allowed. That an empty heap is replaced in the same tick is checked on every call, since the code panics if it finds no room. That it always finds one is only tested, and so is the room that a drag or an arrow goes to.

**Doors and pins.** It's proved that just the lit door turns every 15 seconds, whatever you do, that it's never a pinned one, and that a tick neither pins nor frees a door. It's proved that a turn changes no ant or grain, and that a shut door stops an ant. The rules of the queue are proved of the colony, including that a pin is refused just when every other door is pinned. `H` is proved to pin the lit door, `U` to free them all, and `D` to change no pin. Picking, pinning or freeing a door is proved to change no ant, sign, heap or spark, and nothing that you do can turn a door, or change an ant, a scent, a delivery or a heap's size.

It's only tested that mazes are connected, that a new maze or free play starts with no pins, which door `D` picks, that the waiting doors keep their order after a short press, `D` or `U`, and that moving sugar leaves the pins and the queue alone.

**Presses.** Until dawn, a press that's lifted half a second or more after it began is proved to pin or free just its door, and a shorter one to pick it, even if one frame has meanwhile shown it as long. That proof assumes that no heap is held as well, and nothing that you do is able to bring that about. With a turn of the doors in between, it's only tested. The proofs begin once the page has read a press or a key. So it's only tested what a press lands on, that it's given its real times, which key does what, what calls a press off and that its door then stays in place, and all that keeps presses from straying between the maze and the dialogs.

**Nights.** A night is proved to start with its own maze's new colony and 10 sparks, and to end after exactly 180 seconds, when nothing changes its colony or its sparks any more. Until then each step is exactly one tick, so all of the above holds in a night too. Sparks are proved to stay between 0 and 20, to rise only by a tick's bursts, and to fall only by the whole price of each move. A move that's finished goes to its marker if the room is free and there are enough sparks, and otherwise nothing moves and nothing is paid. Only a night at dawn has a result, which is a win just when the grains delivered reach the quota.

The claims about prices use the code's own measure of distance. That it's the fewest hops is only tested, in each of the seven mazes. It's also only tested that each sign earns exactly one spark, what calls a move off, that each night can be won, and the exact total with which each is lost if it's left alone. The page's loop, `World.run` and `World.opening` have no claims. So tests alone check how many ticks they run, that a night stands still under a dialog, that a locked night can't be started, and that only "New maze", the list and the card replace the world.

**Saved results.** It's proved that a best result never falls while the page is open, whether it records one or takes in another window's, and that only a win opens the next night. Saving, loading and putting a saved best right are only tested.

**The page.** All that it shows is only tested, including the marker, the reasons, the score, the forecast, the list, the card and its speed. Tests open it on a software GPU, and look for each thing in the picture. They can't stall the page or delay an event, so the scripts in test/ do that to the built site, in Chromium with emulated touch. No test can see a browser's menu, so that was checked by hand in Chromium.

## The code

It's all in site/src.

| Where | What's there |
|-|-|
| rules/ | The simulation, which knows nothing of the screen. Start with ant.stet and colony.stet. |
| scene/ | A module for each thing that's drawn. scene.stet puts a frame together. |
| world.stet, hand.stet | A colony, its night, the heap that's held, and all that's animated. |
| player.stet | Each thing that the player can do, with its real time, and the life of a press on a door. |
| game.stet | The page's world and its loop. It turns the pointer's events into the player's deeds. |
| dialogs.stet, refusals.stet, progress.stet | The dialog that's showing, the reasons that are showing, and the saved results. |
| panels/ | What lies over the canvas, and the keys. |
| page_tests/ | Every test that opens the page. |
| world_tests/ | Nights and pins, played with no page. A single module's tests lie beside it. |
| test_helpers/ | What those tests share. |

The claims use the definitions in rules/conduct.stet, homeward.stet and tick.stet. Those, and the tests' slow models, look like copies of the code that they check. Keep them apart from it, or one slip would change both.

The page uses Stet's look, icons, dialog, tooltips and shortcuts. The list of nights is a plain table, because extra/data_table opts out of a safety check that package.stet requires. The page leaves out extra/zoomable, because the whole maze is always in view and a drag moves sugar. It leaves out toasts, because they would cover the maze to say what a label or the top bar says.
