// Keeps a run from changing or removing its input.
//
// This is the only code that looks at files which the command line doesn't name, and it only looks
// at their names and details.

import file_details
import fnv
import io
import system
import unix { Metadata }
import ./operand { Operand }

// What the input is to the output, if writing that would harm it.
pub type Clash = same_file | unfinished_file

// Fails if writing the output would change or remove the input. A socket or a terminal can be both,
// since it doesn't give back what's written to it.
pub fn protect_input(input: Operand, output: Operand) {
  claim never uses files except [files.read]

  (from, to) = (input.stat(), output.stat())
  if from is some(source) and to is some(target) and source.is_same_file(target) {
    if source.kind is not :socket | :char_device { fail Clash.same_file }
  }

  if is_unfinished_file(input.path(), output.path()) { fail Clash.unfinished_file }
}

// A save writes to a hidden file beside its output, which a kill leaves behind. The output's next
// save removes that, even if it's being read. Either path may be a link, or a standard stream's.
fn is_unfinished_file(input: Path, output: Path) -> Bool {
  (some(source), some(target)) = (Place.of(input), Place.of(output)) else return false
  for folder in [target.folder, source.folder] {
    for hidden in source.names_in(folder, name => name.ends_with(suffix)) {
      if target.names_in(folder, _ => true).any(name => is_named_for(hidden, name)) { return true }
    }
  }

  false
}

const suffix = ".saving~"

// The library names it .NAME.HASH.saving~, and shortens a long NAME. If saves overlap, the later
// ones have -2, -3 and so on after HASH.
fn is_named_for(hidden: [u8], name: [u8]) -> Bool {
  middle = hidden.strip_prefix(".")?.strip_suffix(suffix) else return false
  (start, some(tag)) = middle.cut_last('.') else return false
  name.starts_with(start) and tag.cut('-').0 == fnv.hash_64(name).hex(16).bytes
}

// Where a regular file is, or where a save would put one.
type Place { folder: Path, name: List<u8>, file: Metadata? }

// There's none for a pipe or a device. If the path can't be looked at, using it will say why.
fn Place.of(path: Path) -> Place? {
  file = file_details.metadata(path, follow: true) catch _ { return none }
  if file is some(found) and found.kind != :file { return none }

  target = target_of(path)
  name_at = if target.find_last('/') is some(slash) { slash + 1 } else { 0 }
  (folder, name) = ("{target[..name_at]}.", target[name_at..])
  Place { folder: system.any_path(folder), name: system.raw_name_bytes(name), file }
}

// Follows links as a save does, even to a file that's missing. That stops at a stream's name, which
// is a link too.
fn target_of(path: Path) -> Text {
  target = file_details.resolve_link(path) catch _ { path }
  stat = io.stat_no_follow(target) catch _ { none }
  if stat?.kind != :link { return target.display() }
  io.real_path(target) catch _ { target.display() }
}

// The names that the file has in this folder, of those that are wanted.
fn Place.names_in(self, folder: Path, is_wanted: fn([u8]) -> Bool) -> List<List<u8>> {
  var names = List<List<u8>>()
  is_here = io.is_same_file(folder, @folder) catch _ { false }
  if is_here and is_wanted(@name) { names.push(@name) }

  // A folder may be large, so it's only searched for a file that has names which aren't known.
  file = @file else return names
  if file.links <= Int(is_name_of(file, @folder, @name)) { return names }

  for entry in (io.list_names(folder) catch _ { [] }) {
    name = system.raw_name_bytes(entry)
    if is_wanted(name) and is_name_of(file, folder, name) { names.push(name) }
  }

  names
}

fn is_name_of(file: Metadata, folder: Path, name: [u8]) -> Bool {
  path: Path = "{folder}/{system.decode_file_name(name)}"
  found = file_details.metadata(path, follow: false) catch _ { none }
  found is some(other) and other.is_same_file(file)
}
