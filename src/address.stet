// The doors on a map, and what they're called.
import ./reader { Form }

pub type DoorId = distinct Int

// One way to address a door. A door may have many, and several doors may share one. `form` is how
// the walks file writes it.
pub data Address { form: Form, door: DoorId }
