// Helpers that set up files on a fake disk.
import file_details
import io
import system

fn with_folder_for(path: Str) -> Path {
  io.make_folders(system.any_path("{path.cut_last('/').0}/"))
  system.any_path(path)
}

pub fn put(path: Str, contents: [u8]) { io.save(with_folder_for(path), contents) }

pub fn hard_link(from: Str, at: Str) {
  file_details.make_hard_link(system.any_path(from), with_folder_for(at))
}

pub fn symlink(target: Str, at: Str) {
  file_details.make_symlink(system.any_path(target), with_folder_for(at))
}
