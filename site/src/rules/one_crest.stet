// The proof that one crest earns one star at most.
part of game

pub proof fn fog_is_sheltered(game: Game, band: Band) {
  x = game.beetle.x

  require game.ridge.crests.size <= 6, 0.0 <= x <= 5000.0, game.ridge.is_in(x, band)

  claim game.fog() <= band.fog

  band_is_sheltered(game.ridge, x, band)
  dampness_is_a_share(game.ridge, x)
  shelter_thins_fog(game.weather.fog(x), game.ridge.dampness(x), game.ridge.exposure(x), band)
}

proof fn shelter_thins_fog(fog: F64, dampness: F64, exposure: F64, band: Band) {
  require not (fog > 1.0), 0.0 <= dampness <= 1.0, 0.0 <= exposure <= band.exposure

  claim to_percent(fog * dampness * exposure * exposure) <= band.fog

  cases band, fog >= 0.0
}
