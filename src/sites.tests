// Short ways to write a planning problem in a test.
import ./load { Load }
import ./plan { Group, Move, Volume }

// A volume with limits of 100 bytes and 100 files, and a target of 80 for each.
pub fn volume(bytes: Int, files: Int) -> Volume {
  Volume {
    used: Load { bytes, files },
    target: Load { bytes: 80, files: 80 },
    limit: Load { bytes: 100, files: 100 },
  }
}

// A single project, which leaves one link behind and needs one more file slot while it moves.
pub fn group(home: Size, bytes: Int, files: Int, is_pinned: Bool = false) -> Group {
  Group {
    home,
    size: Load { bytes, files },
    needs: Load { bytes, files: files + 1 },
    frees: Load { bytes, files: files - 1 },
    is_pinned,
  }
}

pub fn move(group: Size, to: Size) -> Move { Move { group, to } }
