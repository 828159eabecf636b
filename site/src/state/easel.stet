// How the map is being looked at.
import storage
import ../paint/look { Look }

live saved = storage.slot("look", Look {})

pub live look = @saved.value

pub fn set_look(next: Look) { @saved.set(next) }
