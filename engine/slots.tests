// These skip ahead to where a game would be after billions of objects.

// Has a spare slot give its next object the last generation that there is.
pub fn wear_out(edit slots: Slots, slot: Size) { slots.tags[slot].generation = u32.max_value() - 1 }

// Has the count of objects wrap at the next one.
pub fn use_up_seeds(edit slots: Slots) { slots.objects_added = u32.max_value() }
