// A volume's limited room.
import json { Json }

// The largest size is one that any JSON reader holds exactly.
pub type ByteCount = Int where 0 <= it <= 1_000_000_000_000_000

pub data Volume is Json { capacity: ByteCount }
