# The No Entry Scent

Ants forage in a moonlit maze, drawn in the browser by WebGPU. One that finds sugar lays a golden trail on its way home, and one that comes back empty leaves a violet "no entry" sign at the fork. Every 15 seconds a door swings, shutting one passage and opening another, and old signs can become wrong. Workers obey them anyway. Eight cyan scouts go where they're told not to, and when one comes back with sugar, the signs on its way burst.

**Drag a heap of sugar** to move it, or press a lane to fetch the nearest one. **Press a door** to have it swing next, and the bottom line says what that will do. **Hold a press on a door** to pin it as it stands. Keep 240 grains a minute coming, and the garden flowers outward from the nest. When a heap runs out, a fresh one falls somewhere awkward. If a crowd can't get home, the top bar says why. There are buttons to pause, to fast forward and to dig a new maze, and `?` opens the help, which lists the keys.

That's free play. **Nights**, or `L`, opens a game of seven nights, each with a quota to meet by dawn, in which moving sugar costs sparks that the scouts earn.

    stet run              # serves it at http://127.0.0.1:8080
    stet test             # needs Chromium, for the tests that look at the picture
    stet test --scripts   # also presses a busy page, in real time
    stet prove

## The owner's rules

- **A grain doesn't excuse a worker from the signs.** Each ant has a *way home*, judged afresh whenever it leaves a room. A scout's is the shortest way to the nest by open passages. A worker's is the shortest by open passages on which no sign faces it, and the back of a sign doesn't count.
- **An ant with a grain takes the first step of its way home.** Where two are equally short, either will do. One that has none keeps its grain. It wanders if it's shut in, and otherwise heads for the nest until a sign turns it aside.
- **Only the way home is marked.** An ant lays gold, and a scout wipes signs, only on a passage that it set out along as the first step of its way home, and then came through with its grain. Every sign that a scout wipes bursts, and one that just runs out doesn't.
- **The page says why a crowd has stopped.** It counts the ants that have a grain and no way home, from the room that they're in or last left. They're *shut in* if no open way leads to the nest at all, and otherwise *held up by a sign*. Each count shows while it's 10 or more, and hides neither the maze nor the forecast.
- A door's dial fills clockwise from twelve o'clock, and a sign's ring shrinks toward six, in a tall window as in a wide one.
- A worker may find sugar before a scout does, and a cornered worker goes on past a sign without waiting.
- A worker leaves standing a sign whose back it passes, and several doors together may shut sugar or ants away.
- "New maze" and a reload start the score afresh.
- The label "behind a warning" looks at the shortest way only, and the forecast adds up its steps over the heaps.

### Presses

Times are real, and go by when a finger or a button went down or up, however busy the page is.

- **A double click that closes a dialog never acts on the maze.** After a click or a tap closes the help, the list or the card, a press that begins on the maze within half a second does nothing, however long it lasts. That holds for heaps, lanes and doors, in free play too. Keys work at once.
- **A press that began on the maze never works a button.** A press that began before the card appeared does nothing to it, and the same goes for the list and the help. A fresh tap works at once.
- **A press on a door is long or short by its real length alone.** The pin shows before the finger lifts. If a busy page then hears that the press had ended sooner, it takes that back, and the door is as the real length says.

### Seven nights

- **Choosing.** The page opens in free play. "Nights" lists the seven nights with their quotas and best results, and offers free play, which starts afresh in the maze on show. Each night after the first is locked until the one before is won.
- **A night.** Night N is played in maze N with a new colony, for exactly 180 seconds of the colony's time. Night 1's quota is 700 grains, and each later one is 150 more. The player may act while paused. A night stands still while the list or the help is open, and "New maze" does nothing during one.
- **Sparks.** A night starts with 10. Each sign that a scout bursts gives one more, up to 20, and a sign that runs out gives none. Picking a door is free.
- **Sugar has a price.** Moving a heap costs 2 sparks for each room of distance, ignoring walls and doors. A heap that's picked stays in its room, where ants go on taking from it, and a marker shows where it would go, the price, and whether the player can pay. Releasing the pointer, or pressing Enter, pays and moves it. If sparks are then too few, or the room is taken, nothing moves, nothing is paid, and the page says why.
- **A move is called off, free,** by Escape, lifting another heap, a canceled touch, the heap running out, opening the list or the help, or dawn.
- **Dawn.** The light warms over the last 20 seconds. After the last tick the colony stops, and the player can't change it. The night is won if the grains delivered reach the quota. A card gives the result, the quota and any new best, and offers the same night again, the next if that's open, and the list. Winning night 7 says that all seven are won.
- **Remembering.** Each night's best result at dawn, won or lost, is kept in the browser. A night that's left before dawn records nothing, and nor does free play. If what's saved can't be read, there are no results. If the browser won't save, play goes on.
- **A saved best is put right.** While a window that knows a better result is open, and the browser will save, that result is saved again within a second, with no further dawn.
- **On the page.** A night always shows its number, the time left, the grains against the quota, and the sparks. They hide neither the maze, the forecast nor the notice of a crowd.

### Pins

- **A long press.** Holding a press on a door for half a second of real time pins it, or frees it if it's pinned, and doesn't pick it. The browser opens no menu, and the release does nothing more.
- **A short press** picks the door as it's released, and frees it if it's pinned. A press that's canceled or slides off the door first does nothing.
- **Keys.** `H` pins the lit door, and `U` frees all pinned doors. `D` passes over pinned doors.
- **A pinned door never turns.** It leaves the queue, and the others keep their order. So pinning the lit door lights the one after it, and the forecast follows.
- **The last free door can't be pinned,** by `H` or by a long press, so one door turns every 15 seconds whatever the player does. The attempt changes nothing, and the page says why, without hiding the forecast.
- A door that's freed by a long press or by `U` joins the back of the queue. Several join in the order in which they were pinned.
- A pinned door is plainly marked, on a phone too, by a blue pin on its post.
- **Pins cost nothing,** and pinning or freeing a door changes no ant, sign, heap or spark. They work in free play and in a night, paused or not, until dawn. Each new maze, night or free play starts with none.

## The rules that it keeps

The colony moves in ticks, 60 to the second. These are proved of the whole tick, `Colony.step`, for every ant and every branch:

- **An ant marks a branch as bad only after trying it and returning empty.** A warning appears or gets stronger only as an ant with no grain steps back out of a branch that it had set out along since it last entered that room, and only at a fork or the nest. If the ant is disappointed, it does lay one there.
- **Workers avoid a warned branch whenever an unwarned one is open.** That holds each time a worker leaves a room, even on its way home.
- **Turning a door never destroys an ant or a grain.** It changes neither at all. There are always 120 ants, eight of them scouts, and every grain that has been spilled is in a heap, in an ant's jaws or in the nest.
- **Warnings fade slowly.** A new one has 100 seconds left, and each tick takes off just one tick. Nothing cuts one short but a scout that has just carried a grain through that very passage, on its way home.
- **A sign only bursts** as a scout comes through its passage with a grain, on its way home.
- **Only an ant with a grain lays gold.** It does so on each passage of its way home, as it comes out of the far end, and not if a door turns it back. Otherwise gold only fades, unless a new warning covers it.
- **Grains go from a heap to the nest.** An ant only gets one as it enters a heap's room, and keeps it until it enters the nest, where it counts once. A heap loses one grain for each empty ant that comes, and no others.
- **Every ant takes one step in each tick.** It never jumps or gets into a wall. It pauses for at most a second on entering a room, and then leaves by an open branch if there is one.
- **A shut door stops an ant** that hasn't yet reached it. An ant reaches a door about a third of the way along the passage. A door shuts just one passage, from both ends.
- **Doors turn on the beat.** The one that's next turns every 15 seconds of the colony's time and goes to the back of the queue, and no other turns. There's always a next door, whatever the player does, and it's never a pinned one.
- **A door never turns while it's pinned,** and a tick neither pins a door nor frees one.

These are proved of each ant's own move, `Ant.step`, by the doors and signs as they stand at that moment:

- **An ant with a grain that has a way home always takes it.** It leaves each room by the first step of a shortest way to the nest. Only shut doors, and for a worker the signs that face it, rule a way out.
- Only an ant that left its last room by that step counts as on its way home. So one with no way home lays no gold and wipes no sign.
- Each sign that a scout wipes counts as exactly one burst, and no other sign does.

And these are proved of what happens around the ticks:

- A new colony has every ant in the nest, no door pinned, and nothing tried, marked or fetched.
- Each step of the world, `World.step`, changes the colony by exactly one tick, unless a night has reached its dawn. So all of the rules above hold in a night too.
- The counts of ants that are shut in and held up by a sign are exact.
- The player can only pick, pin and free doors, and move heaps. None of that turns a door, or changes an ant, a scent, a delivery or a heap's size.
- A heap can go in any room but the nest, its neighbors and another heap's room, and is never anywhere else.
- Each door is either pinned or has one place in the queue. A door that's picked is freed and goes to the front, one that's pinned leaves the queue, and the others keep their order. Doors that are freed without being picked join the back, in the order of their pins. A pin is refused just when every other door is pinned, and then the colony doesn't change.
- **Pinning or freeing a door changes no ant, sign, heap or spark.**
- Until dawn, a press that's lifted half a second or more after it began pins or frees just its door, and a shorter one picks it, even if a frame has meanwhile shown it as long. `H` pins the lit door, `U` frees them all, and `D` changes no pin. Neither a press nor `H` pins the last free door.

And these are proved of a world that's playing a night, and of the results:

- Night N starts with maze N's new colony and 10 sparks. It ends after exactly 180 seconds of ticks, and then nothing changes its colony or its sparks.
- **No heap is moved without paying its whole price.** Whatever the player does, the sparks go down by 2 for each room of distance that a heap has moved, and by nothing else. A release moves the held heap to its marker if the room is free and there are enough sparks. Otherwise nothing moves and nothing is paid.
- **Sparks stay between 0 and 20, and only come from bursts.** Each tick adds one for each sign that burst in it, up to 20.
- Only a night at dawn has a result. That's the grains delivered, and it's a win just when they reach the quota.
- **A best result never falls while the page is open,** whether it records a result or takes in another tab's. A win opens the next night, and no other result opens any.

### Where the proofs stop

- **The proofs begin once the page has read a press or a key.** Which door or heap a press lands on, that it's given its events' real times, and which key does what are only tested. So are the half second after a dialog closes, and which presses may work a button.
- The proof of a press's length has one frame between its start and its lift, and no tick. With a turn of the doors between them it's only tested, as is that a press which is called off leaves its door in its old place.
- The queue's order is proved inside `Colony`. That the waiting doors are still in that order after a short press, `D` or `U` is only tested. Nor is it proved that moving sugar leaves the pins and the queue alone.
- The ants move one after another, and three rules are proved of each ant's move but not of the whole tick: that an ant takes its way home, that a worker heeds a sign which was laid or wiped earlier in the same tick, and that each wiped sign counts as one burst. So it's only tested that each one earns exactly one spark.
- The page's loop in game.stet, `World.run` and `World.opening` have no claims. So how many ticks they run, and that only "New maze", the list and the card replace the world, isn't proved. Nor is it proved that the page refuses to start a locked night, or that it saves and loads the results. Those are tested.
- The claims about prices use the code's own `Room.distance_to`. That it's the fewest hops is only tested, against a search of each of the seven mazes.
- A saved best can fall for a moment, since the browser has no lock on what it saves, and that it's put right is only tested. It's lost for good if every window that knows it is closed or reloaded first. A window that the browser has frozen only puts it right once it wakes, and a hidden one may be slow to notice that the browser will save again.
- That a heap which runs out is replaced in the same tick is checked on every call: the code panics if it finds no room. That it always finds one is only tested.
- A proof says nothing of a call that panics or never ends. Some indexes and sums are only checked at run time, and it isn't proved that digging a maze or searching it ends.

### Only tested

- When an ant is disappointed. While the doors and heaps stay put, no sign goes up on a road to sugar or on a way home.
- Which of the allowed branches an ant picks if it has no grain or no way home: that workers follow gold, that deliveries keep coming, and that scouts do brave warnings and find a reopened passage. In about two mazes out of three, sugar that's put far behind a warning is found within 40 seconds, but about one time in ten it takes over 100.
- That a new maze is connected, and that turning any one of its doors leaves it so. Several doors together can shut sugar or ants away until one turns back, but no door shuts the passage that another has opened.
- How much gold an ant lays.
- That each night can be won, and is lost if it's left alone.
- Where the marker goes and what it says, what calls a move off, and that a night stands still under the list or the help.
- The list, the card, a night's figures in the top bar, the spark that's seen to be won, and the morning light.
- What calls a press off, which door `D` picks, the pin's mark, what the page says of a pin that it refuses, and that a new maze or free play starts with no pins.
- That a colony with no pins runs as it did before there were any. Each night, left alone, still delivers just what it did.
- The score, the forecasts, the controls and the page's speed.
- That the page shows a count just when it's 10 or more, and where it shows it.
- That a sign which is noted as wiped is then seen to burst, and that dials and rings are upright.
- The picture. Tests open the page on a software GPU, and look for the lanes, pebbles, nest, workers, scouts, grains, trails, signs, sparks, doors, heaps, flowers and fireflies. It hasn't been tried on a real GPU.

A page test can't stall the page or delay an event. So the scripts in test/ do that to the built site, in Chromium with emulated touch. Nothing has been tried on a real phone.

No test can see a browser's menu. That the page refuses it after a press on a door was checked by hand in Chromium, and not on a real phone.

## Where the brief was silent

- The way that a worker came counts as an open branch, so it turns back if everything ahead is warned. If that's warned too, or every way out of the nest is, it goes on past a sign.
- An ant only warns of a branch if it knows of nothing unwarned down there. Being turned back by a door counts as trying.
- Left alone, the doors take turns. Sugar can't be put in the nest or next to it.
- Only a click or a tap starts the half second in which the maze can't be pressed, and one outside the help or the list counts. After Escape or Enter there's no wait. A second click that comes later than that is a press like any other.
- The notice of a crowd takes the place of the line under the title, or on a phone of the title, so the maze keeps its size.
- An arrow key carries a lifted heap to the first free room in that direction, over the nest or another heap. In a night it carries the marker in the same way.
- The marker goes to the free room that's nearest the pointer, as a heap does in free play. So its room is only ever taken because fresh sugar has fallen there since.
- A refused move ends the hold, and the reason stays by the room for four seconds. Any new press on the maze calls off a held move too, even one on a door, but the `D` key doesn't.
- A night starts unpaused, and fast forward stays as it was. A night's figures take the place of the streaks and the graph.
- A burst at 20 sparks shows no spark, since none is won.
- A night's first result is a new best, even if it's lost, and a tie isn't.
- The card stays until one of its offers is taken. Escape opens the list, and closing that goes back to the card.
- If the browser won't save, the card says so, and the results last until the page is left or the browser saves again. Tabs share their results, and keep the better of each. An open tab also puts back results that are erased or damaged, so to start afresh, close the game before clearing its data.
- The reason for a refused pin stays above the door for four seconds, or until a door is freed or picked. With seven doors pinned, `D` does nothing.
- Holding `H` down pins just one door. Like `D`, neither `H` nor `U` calls off a held move.
- A press on a door is called off by Escape, a second press, lifting a heap, opening the list or the help, or dawn, and sliding back doesn't revive it. A slip of up to a fifth of a room never counts as sliding off.
- If a busy page shows a short press as long, and a turn or dawn comes before it hears of the lift, that isn't undone. A lit door that missed its turn takes the next, and after dawn no pin changes.
- A dialog counts as having appeared once the page has put it up, which is a moment before the screen shows it.
- A right click still opens the browser's menu.

## The code

In site/src, rules/ is the simulation, which knows nothing of the screen. Start with ant.stet and colony.stet, whose claims use the definitions in conduct.stet, homeward.stet and tick.stet. night.stet has the sparks and prices, and results.stet the best results. scene/ has a module for each thing that's drawn, and scene.stet puts a frame together. world.stet joins the two, game.stet is the page's state and its loop, clicks.stet keeps presses from straying between the maze and the dialogs, progress.stet keeps the results in the browser, and panels/ has what lies over the canvas.

The page uses Stet's look, icons, dialog, tooltips and shortcuts. The list of nights is a plain table, because extra/data_table opts out of a safety check however little of it is used, and package.stet now rules out such opt-outs. The page also leaves out extra/zoomable, because the whole maze is always in view and a drag moves sugar, and toasts, because they would cover the maze to say what a heap's own label, the marker's or the top bar says.
