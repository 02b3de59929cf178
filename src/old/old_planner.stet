// The yard's older breadth-first search, in Go. Only tests call it, to check the new search.
import ../bay { Container }
import ../crane { Crane }
import ../plan { Move }

pub type Answer = found(List<Move>) | impossible | gave_up

pub port OldPlanner {
  search(crane: Crane, stacks: [List<Container>], pickups: [Text], max_layouts: Int) readonly
    -> Answer
}
