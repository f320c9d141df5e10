// A notice that says why a crowd of ants with grains has stopped.
import ../game
import ../rules/outlook { Access, Stranded, count_stranded }

const smallest_crowd = 10

// Each remark has the color of a heap's label that says the same.
fn remarks(stranded: Stranded) -> List<(Access, Text)> {
  var all = List<(Access, Text)>()
  if stranded.shut_in >= smallest_crowd { all.push((:shut_off, "{stranded.shut_in} ants shut in")) }
  if stranded.held_up >= smallest_crowd {
    all.push((:warned, "{stranded.held_up} ants held up by a sign"))
  }

  all
}

expect remarks(Stranded { shut_in: 12, held_up: 9 }) == [(:shut_off, "12 ants shut in")]

expect remarks(Stranded { shut_in: 12, held_up: 10 })
  == [(:shut_off, "12 ants shut in"), (:warned, "10 ants held up by a sign")]

expect remarks(Stranded { shut_in: 10, held_up: 0 }) == [(:shut_off, "10 ants shut in")]
expect remarks(Stranded { shut_in: 9, held_up: 9 }).is_empty()

pub view Crowds() {
  colony = game.world.colony
  shown = remarks(count_stranded(colony.ants, colony.maze, colony.ways, colony.scents))

  if not shown.is_empty() {
    <p id="crowds">
      for (cause, remark) in shown key cause { <b data-cause={cause.name}>{remark}</b> }
    </p>
  }
}
