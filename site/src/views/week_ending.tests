expect who_won_week(ranks([[40, 30, 30, 20, 10]])) == "You win the week!"
expect who_won_week(ranks([[30, 30, 40, 20, 10]])) == "Mabel wins the week"
expect who_won_week(ranks([[30, 40, 30, 20, 40]])) == "Pip and Otto share the week"
expect who_won_week(ranks([[40, 30, 40, 40, 10]])) == "You, Mabel and Wren share the week"

expect loops_ahead(:tuesday, [3, 1, 2, 2, 3])
  == "On Tuesday, Pip will have one loop, and you and Otto will have three."

expect loops_ahead(:friday, [2, 2, 2, 2, 2])
  == "All five are level, so on Friday all will have two loops."
