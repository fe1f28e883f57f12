import ./tunes { Tune }

fn saved_over(take work: Work, latest: Work, new_id: Str) -> Work {
  work.follow(latest, new_id)
  work
}

test "building, replacing, Undo and Redo are told apart, even across a missed save" {
  first = Work(Tune.open_water.fjord())
  built = saved_over(Work { ..first, fjord: Fjord() }, first, "a")
  replaced = saved_over(built.replaced_by(Tune.two_ways_round.fjord()), built, "b")
  undone = saved_over(built, replaced, "c")
  redone = saved_over(replaced, undone, "d")

  expect built.succession_from(first) == :same_fjord
  expect replaced.succession_from(built) == :replaced
  expect undone.succession_from(replaced) == :brought_back_by_undo
  expect redone.succession_from(undone) == :replaced
  expect undone.succession_from(built) == :replaced
  expect redone.succession_from(replaced) == :replaced
}
