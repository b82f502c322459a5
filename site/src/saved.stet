// What the browser remembers between visits.
import storage
import ./rules/night { Night }
import ./rules/record { Record }
import ./rules/supper { Stars }

live record_slot = storage.slot("record", Record())
pub live record = @record_slot.value

pub fn note(night: Night, stars: Stars) { @record_slot.change(it => it.note(night, stars)) }
