// What the commands share.
import io
import ../design { Design }

// A command won't go on with what it was given.
pub data Refusal { message: Text }

pub fn read_design(file: Path) -> Design { Design.read(io.read_text(file)) }
