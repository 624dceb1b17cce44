// A volume's limited room.
import json { Json }

// The most files and folders that one volume holds.
pub const max_entries = 100_000

// The largest size is one that any JSON reader holds exactly.
pub type ByteCount = Int where 0 <= it <= 1_000_000_000_000_000

// An amount of files and folders.
pub data Tally is Json { files: Size = 0, folders: Size = 0, bytes: Size = 0 }

pub fn Tally.entries(self) -> Int { @files + @folders }

pub fn Tally.plus(self, other: Tally) -> Tally {
  Tally {
    files: @files + other.files,
    folders: @folders + other.folders,
    bytes: @bytes + other.bytes,
  }
}

pub type Volume { pub readonly capacity: ByteCount, pub readonly used: Tally = Tally {} }
  // A volume never holds more than fits on it.
  claim @used.bytes <= @capacity and @used.entries() <= max_entries

pub fn Volume.new(capacity: ByteCount) -> Volume { Volume { capacity } }

// Returns false, and changes nothing, if the amount doesn't fit.
pub fn Volume.allocate(edit self, amount: Tally) -> Bool {
  // Whatever fits is accepted.
  claim result
    == (old @used.bytes + amount.bytes <= @capacity
      and old @used.entries() + amount.entries() <= max_entries)
  claim @used == if result { (old @used).plus(amount) } else { old @used }

  wanted = @used.plus(amount)
  if wanted.bytes > @capacity or wanted.entries() > max_entries { return false }
  @used = wanted
  true
}
