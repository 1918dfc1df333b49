// The state of the interface, and what the user can do to it.
import ./kiln { Kiln }

pub data App { kiln: Kiln }

pub fn App.new() -> App { App { kiln: Kiln.standard() } }
