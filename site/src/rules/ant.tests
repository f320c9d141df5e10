import ./samples {
  fork, pantry, porch, small_maze, long_way, looped_maze, played_maze, steps_from_nest, short_way,
  to_dead_end, to_fork, to_pantry, to_porch,
}

// One ant alone in the small maze, with sugar in the pantry.
type Trial { ant: Ant, maze: Maze, scents: Scents, sugar: Sugar, rng: Rng }

fn Trial.new(caste: Caste, seed: u32) -> Trial {
  var stock = Sugar()
  stock.spill(0, pantry)
  Trial {
    ant: Ant(caste),
    maze: small_maze(),
    scents: Scents(),
    sugar: stock,
    rng: random.new(seed),
  }
}

// Whether it happens within ten minutes. The scents don't fade meanwhile.
fn Trial.reaches(edit self, goal: fn(Trial) -> Bool) -> Bool {
  ways = @maze.ways_home()
  for _ in 0..36_000 {
    @ant.step(@maze, ways, edit @scents, edit @sugar, edit @rng)
    if goal(self) { return true }
  }

  false
}

fn Trial.branches(self) -> List<Branch> {
  var branches = List<Branch>()
  for branch in @maze.dug { branches.push(branch) }
  branches
}

fn Trial.warned(self) -> List<Branch> { @branches().filter(branch => @scents.is_warned(branch)) }

test "a successful ant lays gold that points from the nest to the sugar" (seed: u32, caste: Caste) {
  var trial = Trial(caste, seed)
  expect trial.reaches(now => now.sugar.delivered == 1)
  invited = trial.branches().filter(branch => trial.scents.invitation(branch) > 0)
  expect invited == [to_fork, to_porch, to_pantry]
}

test "a dead end is marked at its fork, once the ant has come back from it" {
  var trial = Trial(:scout, 1)
  expect trial.reaches(now => now.ant.place == :walking(to_dead_end.reversed(), 0))
  expect trial.warned().is_empty()
  expect trial.reaches(now => now.ant.place is :standing(_, _))
  expect trial.warned() == [to_dead_end]
}

test "warnings spread back to the nest when no sugar can be reached" (seed: u32) {
  var trial = Trial(:worker, seed)
  trial.maze.turn(0)
  expect trial.reaches(now => now.scents.is_warned(to_fork))
  expect trial.warned() == [to_fork, to_dead_end, to_porch, samples.to_cellar]
}

test "a reopened passage is found by a scout, and never by a worker" {
  caste = each(Caste.worker, Caste.scout)
  var trial = Trial(caste, 1)
  trial.maze.turn(0)
  expect trial.reaches(now => now.scents.is_warned(to_porch))
  trial.maze.turn(0)
  expect trial.reaches(now => now.sugar.delivered > 0) == (caste == :scout)
  expect trial.scents.is_warned(to_porch) == (caste == :worker)
}

test "a worker that brings sugar home past the back of a warning leaves it standing" {
  var trial = Trial(:worker, 1)
  expect trial.reaches(now => now.ant.has_grain)
  trial.scents.warn(to_porch)
  expect trial.reaches(now => now.sugar.delivered == 1)
  expect trial.scents.is_warned(to_porch)
}

test "an ant turns back from a door that shuts in its face" (seed: u32) {
  var trial = Trial(:worker, seed)
  expect trial.reaches(now => now.ant.place == :walking(to_pantry, 0))
  trial.maze.turn(0)
  expect trial.reaches(now => now.ant.place is :standing(_, _))
  expect trial.ant.place == :standing(porch, ticks_to_warn)
  expect trial.scents.is_warned(to_pantry)
}

test "an ant that's shut in keeps its grain, and delivers it when the door opens" {
  var trial = Trial(:worker, 1)
  expect trial.reaches(now => now.ant.has_grain)
  trial.maze.turn(0)
  expect not trial.reaches(now => not now.ant.has_grain)
  trial.maze.turn(0)
  expect trial.reaches(now => now.sugar.delivered == 1)
}

test "a worker turns back if everything ahead is warned, and goes on if the way back is too" (
  seed: u32,
) {
  is_cornered = each(false, true)
  var trial = Trial(:worker, seed)
  for branch in [to_dead_end, to_porch] { trial.scents.warn(branch) }
  if is_cornered { trial.scents.warn(to_fork.reversed()) }
  expect trial.reaches(now => now.ant.place is :walking(branch, _) and branch.room == fork)
  expect (trial.ant.place == :walking(to_fork.reversed(), 0)) == not is_cornered
}

test "an ant with a grain goes straight home, though there's a longer way with gold on it" (
  seed: u32,
  caste: Caste,
) {
  var trial = Trial(caste, seed), visited = List<Room>()
  detour = Branch { room: pantry, side: :south_west }
  expect trial.reaches(now => now.ant.has_grain)
  trial.maze.dig(detour)
  trial.scents.invite(detour)
  while trial.ant.has_grain {
    expect trial.reaches(now => now.ant.place is :walking(_, _))
    expect trial.reaches(now => now.ant.place is :standing(_, _))
    if trial.ant.place is :standing(room, _) { visited.push(room) }
  }

  expect visited == [porch, fork, nest]
}

test "an ant that has reached a door as it shuts slips by" (seed: u32, caste: Caste) {
  var trial = Trial(caste, seed)
  expect trial.reaches(
    now => now.ant.place is :walking(branch, progress) and branch == to_pantry and progress >= 400
  )
  trial.maze.turn(0)
  expect trial.reaches(now => now.ant.place is :standing(_, _))
  expect trial.ant.place == :standing(pantry, ticks_to_load)
}

// The ant fetches a grain and starts for home, and then the pantry's door shuts in its face.
fn Trial.turn_back_with_grain(edit self) {
  expect @reaches(now => now.ant.has_grain and now.ant.place is :walking(_, _))
  @maze.turn(0)
  expect @reaches(now => now.ant.place is :standing(_, _))
  expect @ant.place == :standing(pantry, 0)
}

test "an ant that a door turns back lays no gold toward that door" (seed: u32, caste: Caste) {
  var trial = Trial(caste, seed)
  trial.turn_back_with_grain()
  expect trial.branches().filter(branch => trial.scents.invitation(branch) > 0) == []
}

test "a scout that a door turns back leaves the signs on that passage standing" (seed: u32) {
  var trial = Trial(:scout, seed)
  expect trial.reaches(now => now.ant.has_grain)
  for branch in [to_pantry, to_pantry.reversed()] { trial.scents.warn(branch) }
  trial.turn_back_with_grain()
  expect trial.scents.is_warned(to_pantry) and trial.scents.is_warned(to_pantry.reversed())
}

// ## The way home

// An ant that's about to leave the room.
pub fn ant_in(room: Room, caste: Caste = :worker, has_grain: Bool = true) -> Ant {
  Ant { ..Ant(caste), place: :standing(room, 0), has_grain }
}

fn Trial.laden(caste: Caste, seed: u32, maze: Maze, room: Room) -> Trial {
  var trial = Trial { ..Trial(caste, seed), maze }
  expect trial.sugar.pick_up(pantry)
  trial.ant = ant_in(room, caste: caste)
  trial
}

// Returns the branch that the ant next sets out along.
fn Trial.leave(edit self) -> Branch {
  expect @reaches(now => now.ant.place is :walking(_, _))
  :walking(taken, _) = @ant.place else panic("it has just set out")
  taken
}

fn Trial.cross(edit self) -> Branch {
  taken = @leave()
  expect @reaches(now => now.ant.place is :standing(_, _))
  taken
}

// The steps that the ant takes until it has delivered its grain, or the first `limit` of them.
fn Trial.carry(edit self, limit: Int = 20) -> List<Branch> {
  var steps = List<Branch>()
  while @ant.has_grain and steps.size < limit { steps.push(@cross()) }
  steps
}

// Whether there's gold on just these passages, pointing back the way that the ant came.
fn Trial.has_gold_on_just(self, way: [Branch]) -> Bool {
  @branches().all(branch => (@scents.invitation(branch) > 0) == way.has(branch.reversed()))
}

test "a worker with a grain goes the long way from the fork, wherever a sign faces it on the short one" (
  seed: u32,
) {
  sign = short_way[each(0, 1)]
  var trial = Trial.laden(:worker, seed, looped_maze(), porch)
  trial.scents.warn(sign)
  expect trial.carry() == long_way and trial.sugar.delivered == 1
  expect trial.has_gold_on_just(long_way) and trial.warned() == [sign]
}

test "a scout with a grain goes the short way, and bursts the sign that faces it" (seed: u32) {
  var trial = Trial.laden(:scout, seed, looped_maze(), porch)
  trial.scents.warn(short_way[each(0, 1)])
  expect trial.carry() == short_way and trial.sugar.delivered == 1
  expect trial.has_gold_on_just(short_way) and trial.warned() == []
}

test "a worker with a grain doesn't go round the back of a sign" (seed: u32) {
  var trial = Trial.laden(:worker, seed, looped_maze(), porch)
  for step in short_way { trial.scents.warn(step.reversed()) }
  expect trial.carry() == short_way and trial.warned().size == 2
}

test "a worker with a grain thinks again in the next room if a sign goes up ahead" (seed: u32) {
  var trial = Trial.laden(:worker, seed, looped_maze(), porch)
  expect trial.cross() == short_way[0]
  trial.scents.warn(short_way[1])
  expect trial.carry() == [to_porch] + long_way
}

fn Trial.fade_for(edit self, seconds: Int) {
  for _ in 0..seconds * scent.ticks_per_second { @scents.fade() }
}

test "a worker that's held up lays no gold, until a sign runs out and it goes home that way" (
  seed: u32,
) {
  var trial = Trial.laden(:worker, seed, looped_maze(), porch)
  trial.scents.warn(long_way[0])
  trial.fade_for(50)
  trial.scents.warn(short_way[0])
  pacing = trial.carry()
  expect pacing.size == 20 and pacing.all(step => step == to_pantry or step == to_pantry.reversed())
  expect trial.ant.has_grain and trial.has_gold_on_just([])
  trial.fade_for(50)
  expect trial.carry() == long_way and trial.sugar.delivered == 1
  expect trial.has_gold_on_just(long_way)
}

test "a scout that's shut in with a grain marks nothing, until a door lets it go home" (seed: u32) {
  to_closet = Branch { room: pantry, side: :east }
  var trial = Trial.laden(:scout, seed, small_maze(), pantry)
  trial.maze.dig(to_closet)
  trial.maze.turn(0)
  trial.scents.warn(to_closet)
  expect trial.carry().count(step => step == to_closet) == 10
  expect trial.scents.warning(to_closet) == full_warning and trial.has_gold_on_just([])
  trial.maze.turn(0)
  way = [to_pantry.reversed()] + short_way
  expect trial.carry() == way and trial.sugar.delivered == 1
  expect trial.has_gold_on_just(way) and trial.warned() == [to_closet]
}

test "a cornered worker with a grain goes on past a sign, and lays gold only beyond it" (
  seed: u32,
) {
  var trial = Trial.laden(:worker, seed, small_maze(), pantry)
  trial.scents.warn(to_pantry.reversed())
  expect trial.carry() == [to_pantry.reversed()] + short_way
  expect trial.has_gold_on_just(short_way)
}

// A laden ant somewhere in a full-sized maze. Doors seldom make a loop, so a few more passages are
// dug. Half of the signs are put on the shortest way home, where they're most likely to matter.
fn Trial.scattered(caste: Caste, seed: u32, turned: [Bool]) -> Trial {
  var maze = played_maze(seed, turned), rng = random.new(seed)
  rooms = maze.rooms().filter(room => room != nest)
  walls = rooms.flat_map(room => room.branches()).filter(branch => maze.has_room(branch.end()))
  for _ in 0..rng.below(40) { maze.dig(walls[rng.below(walls.size)]) }
  start = rooms[rng.below(rooms.size)]
  var trial = Trial.laden(caste, seed, maze, start)
  for places in [trial.branches(), trial.maze.ways_home().route(start) else []] {
    for _ in 0..rng.below(4) {
      if rng.choice(places) is some(place) { trial.scents.warn(place) }
    }
  }

  trial
}

// How many steps its way home has, by the slow model.
fn Trial.steps_home(self) -> Int? {
  :standing(room, _) = @ant.place else panic("it's between rooms")
  steps_from_nest(@maze, heeded: if @ant.caste == :worker { @scents } else { Scents() }).get(room)
}

test "in any maze with any signs, an ant with a grain and a way home gets there in the fewest steps" (
  caste: Caste,
  seed: u32,
  turned: [Bool; 8],
) {
  var trial = Trial.scattered(caste, seed, turned)
  fewest = trial.steps_home() else return
  way = trial.carry(limit: fewest)
  expect way.size == fewest and trial.sugar.delivered == 1 and trial.has_gold_on_just(way)
  expect way.all(step => not trial.scents.is_warned(step))
}

type Upset = nothing | turn(door: u8) | sign_ahead | signs_fade

test "whatever happens along a passage, an ant marks it just if it set out for home and came through" (
  caste: Caste,
  seed: u32,
  turned: [Bool; 8],
  upsets: [Upset; 4],
) {
  var trial = Trial.scattered(caste, seed, turned)
  for upset in upsets {
    if not trial.ant.has_grain { break }
    had_way_home = trial.steps_home() is not none
    taken = trial.leave()
    match upset {
      :nothing => {}
      :turn(door) => trial.maze.turn(door % 8)
      :sign_ahead => trial.scents.warn(taken)
      :signs_fade => trial.fade_for(100)
    }

    var expected = copy trial.scents
    if had_way_home and trial.maze.is_open(taken) {
      expected.invite(taken.reversed())
      if caste == :scout { expected.burst_passage(taken.reversed()) }
    }

    expect trial.reaches(now => now.ant.place is :standing(_, _))
    expect trial.scents == expected
  }
}
