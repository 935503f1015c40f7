// The five mornings' bests, as the browser keeps them.
import storage
import ./rules/game { Game }
import ./rules/records { Records, read_records }
import ./saving

const key = "records"

// The result says if a save has failed, so that no notice is left over for the next morning.
live saved = storage.slot(key, Records {}, from_text: read_records, shows_notice: false)
pub live records = @saved.value
pub live has_failed = @saved.has_failed

// A loss sets no best, but it's still a chance to save one that was missed.
pub fn add(game: Game) {
  saving.retry_best(@saved, key, read_records, better_of)
  @saved.change(it => it.add(game))
}

fn better_of(own: Records, on_device: Records?) -> Records {
  var better = on_device else Records {}
  better.merge(own)
  better
}
