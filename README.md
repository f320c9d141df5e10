# The No Entry Scent

Ants forage in a moonlit maze, drawn in the browser by WebGPU. One that finds sugar lays a golden trail on its way home, and one that comes back empty leaves a violet "no entry" sign at the fork. Every 15 seconds a door swings, shutting one passage and opening another, and old signs can become wrong. Workers obey them anyway. Eight cyan scouts go where they're told not to, and when one comes back with sugar, the signs on its way burst.

**Drag a heap of sugar** to move it, or press a lane to fetch the nearest one. **Press a door** to have it swing next, and the bottom line says what that will do. Keep 240 grains a minute coming, and the garden flowers outward from the nest. When a heap runs out, a fresh one falls somewhere awkward. There are buttons to pause, to fast forward and to dig a new maze, and `?` opens the help, which lists the keys.

    stet run      # serves it at http://127.0.0.1:8080
    stet test     # needs Chromium, for the tests that look at the picture
    stet prove

## The rules that it keeps

These are proved, in site/src/rules:

- **An ant marks a branch as bad only after trying it and returning empty.** A warning appears or gets stronger only as an ant with no grain steps back out of a branch that it had set out along, and only at a fork or the nest.
- **Workers avoid a warned branch whenever an unwarned one is open.** That holds each time a worker leaves a room, even on its way home. A scout may take any open branch, and no ant that's ready to leave a room stays there if it has a way out.
- **Turning a door never destroys an ant or a grain.** It changes neither at all. There are always 120 ants, and every grain that has been spilled is in a heap, in an ant's jaws or in the nest. Moving a heap changes no heap's size.
- **Doors turn on the beat.** The one that's next turns every 15 seconds of the colony's time, and no other does. Choosing a door only changes the order.
- **A shut door stops an ant** that hasn't yet reached it.
- **Warnings fade slowly.** A new one has 100 seconds left, and each tick of fading takes off just one tick. No ant but a scout that's carrying a grain can cut one short.

The rest is only tested:

- Which passages a door shuts. The proofs share that definition of "open" with the code.
- That ants do lay gold and warnings, find their way home and keep delivering, and that a scout finds a reopened passage that a worker shuns while the warning lasts.
- That a new maze is connected, and that turning any one of its doors leaves it so. Several doors together can shut sugar or ants away until one turns back.
- The score, the forecasts and the controls.
- The picture. Tests open the page on a software GPU, and look for the lanes, pebbles, nest, workers, scouts, grains, trails, signs, sparks, doors, heaps, flowers and fireflies. It hasn't been tried on a real GPU.

## Where the brief was silent

- The way that a worker came counts as an open branch, so it turns back if everything ahead is warned. If that's warned too, or every way out of the nest is, it takes any of them.
- An ant only warns of a branch if it knows of nothing unwarned down there. Being turned back by a door counts as trying.
- An ant that has a grain knows the shortest way home, by the nest's smell. A sign only faces one way, so a worker may come home past the back of one, but it stands until it fades or a scout wipes it.
- Left alone, the doors take turns. Sugar can't be put in the nest or next to it.

## The code

In site/src, rules/ is the simulation, which knows nothing of the screen. Start with ant.stet and colony.stet. scene/ has a module for each thing that's drawn, and scene.stet puts a frame together. world.stet joins the two, game.stet is the page's state and its loop, and panels/ has what lies over the canvas.

The page uses Stet's look, icons, dialog, tooltips and shortcuts. It leaves out extra/zoomable, because the whole maze is always in view and a drag moves sugar, and toasts, because they would cover the maze to say what a heap's own label says.
