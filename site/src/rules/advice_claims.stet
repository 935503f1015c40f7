// The terms of the claims on `advise`. Their figures are the claims' own, and not the code's
// constants, so that one slip can't change both.
part of advice

spec fn is_steady_at(tilt: Tilt, game: Game) -> Bool { intercepted(tilt, game.wind()) <= footing }

// Whether the beetle could safely go over 5° steeper.
spec fn could_go_steeper(game: Game) -> Bool {
  game.beetle.tilt <= 54 and is_steady_at(game.beetle.tilt + 6, game)
}

// Whether it could safely go over 25° steeper or all the way up, which leaves a late player room to
// stop.
spec fn has_room_to_rise(game: Game) -> Bool { is_steady_at(min(game.beetle.tilt + 26, 60), game) }

// The lines that tell it to stay as it is, or to go higher.
spec fn keeps_rear_up(advice: Advice) -> Bool {
  advice is :rise | :let_go | :hold | :linger | :stock_up | :stocked
}

spec fn has_run_dry(game: Game) -> Bool {
  any crest in game.ridge.crests {
    crest.spans(game.beetle.x) and crest.water - crest.given < 20
  }
}

// On a crest that has run dry, it's only ever sent away, or told of that, a stumble or a gust.
spec fn suits_a_dry_crest(advice: Advice) -> Bool {
  is_sent_away = advice is :run_home | :hurry | :thirsty | :move_on | :dry_go_on | :dry_go_back
  is_sent_away or advice is :fog_gone | :all_gone | :get_up | :duck
}

// In a season it's never told of stars, or of a try that it hasn't got. Only a season has a
// reserve, and it's said to be full just when it would be.
spec fn suits_the_outing(advice: Advice, game: Game) -> Bool {
  if game.outing is :in_season(attempt) {
    advice != :linger
      and (advice != :fog_gone or attempt.spare_tries > 0)
      and (advice != :stock_up or 500 <= attempt.reserve + game.shell.drunk < 800)
      and (advice != :stocked or attempt.reserve + game.shell.drunk >= 800)
  } else {
    advice is not :all_gone | :stock_up | :stocked
  }
}
