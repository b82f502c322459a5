// What the browser remembers between visits.
import json { Json }
import storage
import ./rules/night { NightId }
import ./rules/record { Record }
import ./rules/supper { Stars }

live record_slot = storage.slot("record", Record())
pub live record = @record_slot.value

pub fn note(night: NightId, stars: Stars) { @record_slot.change(it => it.note(night, stars)) }

pub data Settings { has_sound: Bool = true, is_slow: Bool = false, is_fast: Bool = false }
Settings is Json

pub type Setting = sound | slow_motion | fast_soup

pub fn Settings.switch(self, setting: Setting) -> edit Bool {
  match setting {
    :sound => @has_sound
    :slow_motion => @is_slow
    :fast_soup => @is_fast
  }
}

live settings_slot = storage.slot("settings", Settings {})
pub live settings = @settings_slot.value

pub fn toggle(setting: Setting) {
  @settings_slot.change(it => it.switch(setting) = not it.switch(setting))
}
