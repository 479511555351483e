// Says why a script, or one of its lists, can't be streamed.
import ./tree { Id, Tree }

pub data Obstacle { line: Size, reason: Text }

pub fn obstacle(tree: Tree, id: Id, reason: Str) -> Obstacle {
  Obstacle { line: tree.line(id), reason }
}
