import ./samples { single_aisle }

fn with_stalls(count: Int) -> Project { Project { draft: single_aisle(count * 9 / 2) } }

test "several previews make one step, and a new step ends what can be redone" {
  var history = History(with_stalls(2))
  history.preview(with_stalls(4))
  history.preview(with_stalls(6))
  history.commit()
  expect history.undo() and history.plan.counts.total() == 2 and not history.undo()
  expect history.redo() and history.plan.counts.total() == 6 and history.undo()

  history.preview(with_stalls(8))
  history.commit()
  expect not history.redo()
}

test "a preview that's reverted leaves nothing to undo" {
  var history = History(with_stalls(2))
  history.preview(with_stalls(4))
  history.revert()
  history.commit()
  expect history.plan.counts.total() == 2 and not history.undo()
}
