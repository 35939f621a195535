// An amount of storage, in the two measures that a volume can run out of.

// The most bytes or files that a volume may have or allow. A few of these add up without overflow.
pub const max_amount = 1 << 61

// A disk stores a file in whole blocks, which are usually this large.
const block_bytes = 4_096

// `files` counts file slots, so a folder or a symbolic link takes one too.
pub data Load { bytes: Int = 0, files: Int = 0 }

pub fn Load.plus(self, other: Load) -> Load {
  Load { bytes: @bytes + other.bytes, files: @files + other.files }
}

pub fn Load.minus(self, other: Load) -> Load {
  Load { bytes: @bytes - other.bytes, files: @files - other.files }
}

pub fn Load.is_within(self, limit: Load) -> Bool { @bytes <= limit.bytes and @files <= limit.files }

// The room that it may take on a disk.
pub fn Load.bytes_on_disk(self) -> Int { @bytes + @files * block_bytes }

// How far each measure is above `line`, or 0 where it isn't.
pub fn Load.above(self, line: Load) -> Load {
  Load { bytes: max(@bytes - line.bytes, 0), files: max(@files - line.files, 0) }
}

expect Load { bytes: 5, files: 2 }.is_within(Load { bytes: 5, files: 2 })
expect not Load { bytes: 0, files: 3 }.is_within(Load { bytes: 5, files: 2 })
expect Load { bytes: 9, files: 1 }.above(Load { bytes: 5, files: 2 }) == Load { bytes: 4 }
