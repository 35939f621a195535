import system { FakeDisk }
import unix { FakeProcess }
import ./disks { put }

with Fs, Disk, FileInfo, FileControl = FakeDisk.new()
with Process = FakeProcess.new()

fn source() -> Volume { Volume { path: "/a", real_path: "/a", limit: Load {} } }

fn receiver() -> io.Folder { io.Folder.open_or_create("/b") }

test "a record reads back at each stage, and stays within its room" {
  names: List<Text> = ["p", "q\n\"", system.decode_file_name([0xff])]
  expect stage_on(receiver()) is none
  created = create(source(), names, receiver())
  expect stage_on(receiver()) == :copying
  expect io.read("/b/.rebalance-copying").size <= room_for(source(), names).bytes

  advance(receiver(), :copying, :committed)
  expect stage_on(receiver()) == :committed and read(receiver(), :committed) == created
  remove(receiver(), :committed)
  expect io.list_names("/b").is_empty()
}

test "a name that's taken gets a number" {
  put("/b/p", "")
  expect create(source(), ["p", "p.2", "q"], receiver()).new_names() == ["p.2", "p.2.2", "q"]
}

test "a damaged record, or someone else's, isn't trusted" {
  _ = create(source(), ["p"], receiver())
  if each(true, false) {
    file_details.chown("/b/.rebalance-copying", 1_001, none)
  } else {
    put("/b/.rebalance-copying", "[]")
  }

  expect read(receiver(), :copying) fails Untrusted { .. }
}

test "a new name is free and short enough, whatever the name that was taken" {
  piece: Text = each("n", "é", "\t", system.decode_file_name([0xff]))
  name = piece.repeat((255 - each(0..6)) / system.raw_name_bytes(piece).size)
  put("/b/{name}", "")

  // The numbers go on past 9, where they get longer.
  for _ in 0..10 {
    new_name = create(source(), [name], receiver()).new_names()[0]
    expect system.raw_name_bytes(new_name).size <= 255 and not receiver().exists(new_name)
    expect io.read("/b/.rebalance-copying").size <= room_for(source(), [name]).bytes
    put("/b/{new_name}", "")
  }
}
