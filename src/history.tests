import ./samples { single_aisle }

fn with_stalls(count: Int) -> Project { Project { draft: single_aisle(count * 9 / 2) } }

test "several previews make one step, and a new step ends what can be redone" {
  var history = History(with_stalls(2))
  history.preview(with_stalls(4))
  history.preview(with_stalls(6))
  history.commit()
  expect history.undo() and history.plan.counts.total() == 2 and not history.undo()
  expect history.redo() and history.plan.counts.total() == 6 and history.undo()

  history.preview(with_stalls(8))
  history.commit()
  expect not history.redo()
}

test "a preview that's reverted leaves nothing to undo" {
  var history = History(with_stalls(2))
  history.preview(with_stalls(4))
  history.revert()
  history.commit()
  expect history.plan.counts.total() == 2 and not history.undo()
}

test "a layout that isn't the drawing joins every version, and leaves each its drawing and name" {
  var history = History(with_stalls(2))
  history.add_layout("Oak", single_aisle(9))
  history.add_layout("Elm", single_aisle(9))
  history.preview(Project { ..history.current.value, latest: "Oak" })
  history.commit()
  history.preview(Project { ..history.current.value, draft: single_aisle(18) })
  history.commit()
  expect history.undo()

  history.add_layout("Ash", single_aisle(18))
  expect history.plan.counts.total() == 2 and history.current.value.draft_name() == "Oak"
  expect history.redo() and history.current.value.draft_name() == "Ash"
  expect history.undo() and history.undo() and not history.undo()
  expect history.current.layouts.get("Ash") == single_aisle(18)
}
