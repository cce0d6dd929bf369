// Moves a pipeline's files. Each function's work is on the disk when it returns, so the order of
// the calls holds even if the power fails.
import io
import ./plan { Delivery, Plan, Withdrawal }

// Copies of the inputs wait here, under the paths that they'll have in the queues.
const staging = ".recall/staged"

spec fn is_copy_for(delivery: Delivery, corrections: Map<Text, Text>, from: Str, to: Str) -> Bool {
  from == (corrections.get(delivery.input) else delivery.input)
    and to == "{staging}/{delivery.entry}"
}

// Copies each input to where one rename can put it in its queue. A correction isn't in place yet,
// so it's copied from where `corrections` says it is.
pub fn stage_copies(root: io.Folder, deliveries: [Delivery], corrections: Map<Text, Text>) {
  // Each staged copy is of its own input, and none is left out.
  claim before io.Folder.copy_file(_, from, to, _) {
    any delivery in deliveries { is_copy_for(delivery, corrections, from, to) }
  }

  claim if succeeds {
    every delivery in deliveries {
      any io.Folder.copy_file(_, from, to, _) returned _ {
        is_copy_for(delivery, corrections, from, to)
      }
    }
  }

  root.remove_tree(staging)
  if deliveries.is_empty() { return }

  make_parents(root, deliveries.map(delivery => "{staging}/{delivery.entry}"))
  for delivery in deliveries {
    source = corrections.get(delivery.input) else delivery.input
    root.copy_file(source, "{staging}/{delivery.entry}", durable: false)
  }

  root.sync_tree(staging)
}

// Moves one kind of the plan's files out of the pipeline, to the same paths below `archive`.
pub fn withdraw(root: io.Folder, plan: Plan, kind: Withdrawal, archive: Str) {
  // It moves all of those files and no others, and can't delete or overwrite one.
  claim before io.Folder.rename_new(_, from, to, _, _) {
    plan.to_withdraw(kind).has(from) and to == "{archive}/{from}"
  }

  claim if succeeds {
    every path in plan.to_withdraw(kind) { io.Folder.rename_new(from: path) returned _ }
  }

  claim never uses files except [io.Folder.rename_new, io.Folder.make_folders, io.Folder.sync_all]

  // A sync follows the last move.
  claim if succeeds {
    after io.Folder.rename_new returned _ { io.Folder.sync_all returned _ }
  }

  paths = plan.to_withdraw(kind)
  archived = paths.map(path => "{archive}/{path}")
  make_parents(root, archived)
  for at, path in paths { root.rename_new(path, archived[at], durable: false) }
  sync_parents(root, archived + paths)
}

spec fn were_read_alike(path: Str, other: Str) -> Bool {
  any io.Folder.read(_, first, _) returned contents {
    first == path
      and any io.Folder.read(_, second, _) returned same { second == other and same == contents }
  }
}

// Moves each correction to the path that it corrects.
pub fn put_in_place(root: io.Folder, corrections: Map<Text, Text>) {
  claim before io.Folder.rename_new(_, from, to, _, _) {
    corrections.get(to) is some(source) and source == from
  }

  // A correction is only deleted if its place holds the same bytes, and nothing is overwritten.
  claim before io.Folder.remove(_, removed, _) {
    any path, source in corrections {
      source == removed and source != path and were_read_alike(source, path)
    }
  }

  claim never uses files except [
    files.read,
    io.Folder.rename_new,
    io.Folder.remove,
    io.Folder.make_folders,
    io.Folder.sync_all,
  ]

  claim if succeeds {
    every path, source in corrections {
      source == path
        or io.Folder.rename_new(from: source) returned _
        or io.Folder.remove(path: source) returned _
    }
  }

  make_parents(root, corrections.keys())
  for path, source in corrections {
    if source == path { continue }
    root.rename_new(source, path, durable: false) catch io.Error { reason: :exists, .. } {
      // A power cut can leave a moved file under both of its names.
      if root.read(path) != root.read(source) { fail root.error(path, :exists) }
      root.remove(source, durable: false)
    }
  }

  sync_parents(root, corrections.keys() + corrections.values())
}

spec fn is_settled(entry: Str) -> Bool {
  io.Folder.exists(path: "{staging}/{entry}") returned false
    or io.Folder.rename_new(to: entry) returned _
    or any io.Folder.stat(_, path) returned found { path == entry and found?.kind == :file }
}

// Moves the staged copies into the queues, in order. A copy that's no longer staged was delivered
// by an earlier run, so none is delivered twice, even if a stage has consumed it since.
pub fn requeue(root: io.Folder, entries: [Text]) {
  // Only an entry's own staged copy is moved to it.
  claim before io.Folder.rename_new(_, from, to, _, _) {
    entries.has(to) and from == "{staging}/{to}"
  }

  // No staged copy is thrown away, or left behind, unless its queue has a file in that place.
  claim before io.Folder.remove_tree(_, _, _) {
    every entry in entries { is_settled(entry) }
  }

  claim if succeeds {
    every entry in entries { is_settled(entry) }
  }

  make_parents(root, entries)
  for entry in entries {
    staged = "{staging}/{entry}"
    if not root.exists(staged) { continue }

    root.rename_new(staged, entry, durable: false) catch io.Error { reason: :exists, .. } {
      // If it's a file, the pipeline has queued that input itself.
      match root.stat(entry)?.kind {
        some(:file) => {}
        some(:folder) => fail root.error(entry, :is_folder)
        else => fail root.error(entry, :not_file)
      }
    }
  }

  // Until both ends are synced, a power cut could bring back a staged copy that was delivered.
  sync_parents(root, entries + entries.map(entry => "{staging}/{entry}"))
  root.remove_tree(staging)
}

fn make_parents(root: io.Folder, paths: [Text]) {
  for folder in folders_above(paths) {
    if not folder.is_empty() { root.make_folders(folder, durable: false) }
  }

  sync_parents(root, paths)
}

// One sync for each folder is far quicker than one for each file.
fn sync_parents(root: io.Folder, paths: [Text]) { root.sync_all(folders_above(paths)) }

// Returns each folder on the way to any of these paths, once. The root is "".
fn folders_above(paths: [Text]) -> List<Text> {
  var folders = Set<Text>()
  for path in paths {
    var rest = path[..]
    while rest.cut_last('/') is (parent, some(_)) and folders.add(parent) { rest = parent }
    _ = folders.add("")
  }

  folders.keys()
}

expect folders_above(["a/b/c", "a/d", "e"]) == ["a/b", "a", ""]
