// What's proved of the advice. The figures here are the claims' own, and not the code's constants,
// so that one slip can't change both.
part of advice

pub proof fn advice_suits_the_wind(game: Game) {
  spec advice = advise(game)

  // A beetle isn't told "Hold it there" while it could safely go over 5° steeper.
  claim if advice == :hold and game.beetle.tilt <= 54 {
    intercepted(game.beetle.tilt + 6, game.wind()) > footing
  }

  // It's told to start rising only if it could safely go over 25° steeper or all the way up, which
  // leaves a late player room to stop. It's told to let go only if it couldn't.
  spec has_room = intercepted(min(game.beetle.tilt + 26, 60), game.wind()) <= footing
  claim if advice == :rise and not game.beetle.is_rising { has_room }
  claim if advice == :let_go { not has_room }

  // It's never told to stay as it is, or to go higher, while it wobbles.
  claim if advice is :rise | :let_go | :hold | :linger | :stock_up | :stocked {
    intercepted(game.beetle.tilt, game.wind()) <= footing
  }
}

pub proof fn advice_heeds_a_dry_crest(game: Game) {
  spec advice = advise(game)

  // On a crest that has run dry, it's only ever sent away, or told of that, a stumble or a gust.
  spec is_dry = any crest in game.ridge.crests {
    crest.spans(game.beetle.x) and crest.water - crest.given < 20
  }

  spec is_sent_away = advice is :run_home | :hurry | :thirsty | :move_on | :dry_go_on | :dry_go_back
  claim if is_dry {
    is_sent_away or advice is :fog_gone | :all_gone | :get_up | :duck
  }

  claim if advice is :fog_gone | :all_gone {
    is_dry and game.is_at_burrow() and not game.is_quenched()
  }
}

pub proof fn advice_suits_the_outing(game: Game) {
  spec advice = advise(game)

  // In a season it's never told of stars, or of a try that it hasn't got. Only a season has a
  // reserve, and it's said to be full just when it would be.
  claim if game.outing is :in_season(attempt) {
    advice != :linger
      and (advice != :fog_gone or attempt.spare_tries > 0)
      and (advice != :stock_up or 500 <= attempt.reserve + game.shell.drunk < 800)
      and (advice != :stocked or attempt.reserve + game.shell.drunk >= 800)
  } else {
    advice is not :all_gone | :stock_up | :stocked
  }
}
