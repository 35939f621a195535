// The extended attributes that go along with a file: the user's own, POSIX ACLs and capabilities.
// The rest describe where a file is stored, as Lustre's striping does, and belong to the volume.
import io
import system { OpenFile }
import unix { FileControl, FileInfo }

const acl_names: List<Text> = ["system.posix_acl_access", "system.posix_acl_default"]

// A version number and no entries. Setting this removes an ACL.
const empty_acl: List<u8> = [2, 0, 0, 0]

pub data Attribute { name: Text, value: List<u8> }

fn is_carried(name: Str) -> Bool {
  name.starts_with("user.") or name == "security.capability" or acl_names.has(name)
}

// `path` names the file in a failure. The ACLs come last, since one can take away the permission
// to set the others.
pub fn of(file: OpenFile, path: Str) -> List<Attribute> {
  names = match FileInfo.read_attributes(file) {
    :ok(listed) => listed.map(name => system.decode_file_name(name))
    :failed(:unsupported) => return []
    :failed(reason) => fail io.Error { path, reason }
  }

  var found = List<Attribute>()
  for name in names.sorted_by(name => (acl_names.has(name), name[..])) {
    if not is_carried(name) { continue }
    match FileInfo.get_attribute(file, name) {
      :ok(value) => found.push(Attribute { name, value })
      :failed(reason) => fail io.Error { path, reason }
    }
  }

  found
}

pub fn set(file: OpenFile, path: Str, attributes: [Attribute]) {
  for attribute in attributes {
    if FileControl.set_attribute(file, attribute.name, attribute.value) is :failed(reason) {
      fail io.Error { path, reason }
    }
  }
}

// Removes the ACLs that a new folder got from its parent, so that it doesn't pass them on.
pub fn clear_inherited(folder: io.Folder) {
  inherited = of(folder.handle, folder.name).filter(attribute => acl_names.has(attribute.name))
  set(folder.handle, folder.name, inherited.map(acl => Attribute { ..acl, value: empty_acl }))
}
