// What the browser remembers between visits.
import json { Json }
import storage
import ./rules/night { NightId }
import ./rules/record { Record }
import ./rules/supper { Stars }

live record_slot = storage.slot("record", Record())
pub live record = @record_slot.value

pub fn note(night: NightId, stars: Stars) { @record_slot.change(it => it.note(night, stars)) }

pub data Settings { has_sound: Bool = true, is_slow: Bool = false, is_fast: Bool = false }
Settings is Json

live settings_slot = storage.slot("settings", Settings {})
pub live settings = @settings_slot.value

pub fn toggle_sound() { @settings_slot.change(it => it.has_sound = not it.has_sound) }

pub fn toggle_slow_motion() { @settings_slot.change(it => it.is_slow = not it.is_slow) }

pub fn toggle_fast_soup() { @settings_slot.change(it => it.is_fast = not it.is_fast) }
