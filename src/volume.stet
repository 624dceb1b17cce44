// A volume's limited room.
import json { Json }

// The most files and folders that one volume holds.
pub const max_entries = 100_000

// The largest size is one that any JSON reader holds exactly.
pub type ByteCount = Int where 0 <= it <= 1_000_000_000_000_000

// An amount of files and folders.
pub data Tally is Json { files: Size = 0, folders: Size = 0, bytes: Size = 0 }

pub fn Tally.entries(self) -> Int { @files + @folders }

pub fn Tally.plus(self, other: Tally) -> Tally {
  Tally {
    files: @files + other.files,
    folders: @folders + other.folders,
    bytes: @bytes + other.bytes,
  }
}

pub fn Tally.minus(self, other: Tally) -> Tally {
  Tally {
    files: @files - other.files,
    folders: @folders - other.folders,
    bytes: @bytes - other.bytes,
  }
}

// Room is reserved before it's used, so a copy that has begun can always finish.
pub type Volume {
  pub readonly capacity: ByteCount,
  pub readonly used: Tally = Tally {},
  pub readonly reserved: Tally = Tally {},
}
  // A volume never holds more than fits on it, even once the copies under way have finished.
  claim @used.bytes + @reserved.bytes <= @capacity
  claim @used.files + @used.folders + @reserved.files + @reserved.folders <= max_entries

pub fn Volume.new(capacity: ByteCount) -> Volume { Volume { capacity } }

// Returns false, and changes nothing, if the amount doesn't fit.
pub fn Volume.reserve(edit self, amount: Tally) -> Bool {
  // Whatever fits is accepted.
  claim result
    == (old @used.bytes + old @reserved.bytes + amount.bytes <= @capacity
      and old @used.entries() + old @reserved.entries() + amount.entries() <= max_entries)
  claim @reserved == if result { (old @reserved).plus(amount) } else { old @reserved }

  wanted = @used.plus(@reserved).plus(amount)
  if wanted.bytes > @capacity or wanted.entries() > max_entries { return false }
  @reserved = @reserved.plus(amount)
  true
}

// Gives back reserved room that wasn't used.
pub fn Volume.release(edit self, amount: Tally) { @reserved = @reserved.minus(amount) }

// Turns reserved room into used room.
pub fn Volume.fill(edit self, amount: Tally) {
  @reserved = @reserved.minus(amount)
  @used = @used.plus(amount)
}

pub fn Volume.free(edit self, amount: Tally) { @used = @used.minus(amount) }
