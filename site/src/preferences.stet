// Settings that outlast a match.
import storage

live odds_setting = storage.slot("shows-odds", false)

pub live shows_odds = @odds_setting.value

pub fn show_odds(is_on: Bool) { @odds_setting.set(is_on) }
