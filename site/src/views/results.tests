import ../rules/scoring { Score }

fn placed(clerk: Clerk, place: Int) -> Standing {
  Standing { clerk, place, score: Score { sets: 31 - place, seals: 5, strays: -1 } }
}

expect who_won_game([placed(:you, 1), placed(:pip, 2)]) == "You win with 34 points!"
expect who_won_game([placed(:pip, 1), placed(:you, 2)]) == "Pip wins with 34 points"
expect who_won_game([placed(:you, 1), placed(:otto, 1)]) == "You and Otto tie on 34 points"
