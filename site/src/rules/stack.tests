import ./change { Correction, Reassignment }
import ./samples { seven_over, seven_short, sound }

test "changes are taken back and made again in turn, and keep their numbers" {
  move = Reassignment { from: 0, to: 1, figure: :scanned, count: 7 }
  erase = Correction { row: 1, figure: :scanned, from: 612, to: none }
  var stack = Stack([seven_over, seven_short])
  stack.push(Numbered { number: 1, change: :reassign(move) })
  stack.push(Numbered { number: 2, change: :correct([erase]) })
  stack.undo()
  expect stack.figures == [sound, sound]
  stack.undo()
  stack.undo()
  expect stack.figures == [seven_over, seven_short]
  stack.redo()
  expect stack.figures == [sound, sound]
  expect stack.standing.map(it => it.number) == [1] and stack.redoable.map(it => it.number) == [2]
}
