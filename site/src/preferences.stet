// Settings that outlast a match.
import storage

live odds_setting = storage.slot("shows-odds", false)
live sound_setting = storage.slot("plays-sound", false)

pub live shows_odds = @odds_setting.value
pub live plays_sound = @sound_setting.value

pub fn show_odds(is_on: Bool) { @odds_setting.set(is_on) }
pub fn toggle_sound() { @sound_setting.set(not @plays_sound) }
