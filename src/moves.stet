// Moves a pipeline's files. Each function's work is on the disk when it returns, so the order of
// the calls holds even if the power fails.
import io
import ./pipeline { Pipeline, is_hidden }
import ./plan { Delivery, Plan, Withdrawal }

// Copies of the inputs wait here, under the paths that they'll have in the queues.
const staging = ".recall/staged"
const piece_size = 1 << 20

// Returns where the copies are that a recall prepared, by input, if they're gone from their
// folders.
pub fn find_staged(root: io.Folder, pipeline: Pipeline) -> Map<Text, Text> {
  // Each one was prepared as that very input's entry in some queue.
  claim if succeeds {
    every input, place in result {
      any stage in pipeline.layout.stages { place == "{staging}/{stage.queue}/{input}" }
    }
  }

  var copies = Map<Text, Text>()
  for entry in staged_entries(root) {
    for stage in pipeline.layout.stages {
      if entry.strip_prefix("{stage.queue}/") is some(input) and not pipeline.files.has(input) {
        copies[input] = "{staging}/{entry}"
      }
    }
  }

  copies
}

// A copy that a kill cut short has a hidden name.
fn staged_entries(root: io.Folder) -> List<Text> {
  if not root.exists(staging) { return [] }
  root
    .walk(staging, _ => true)
    .filter(entry => entry.stat.kind is :file and not is_hidden(entry.name))
    .map(entry => entry.name)
}

// Whether a copy is from the correction that's about to become that input, or else from an earlier
// copy of it, or else from the input itself.
spec fn is_copy_for(plan: Plan, delivery: Delivery, from: Str, to: Str) -> Bool {
  to == "{staging}/{delivery.entry}"
    and if plan.kind is :corrections(parts) and parts.sources.get(delivery.input) is some(source) {
      from == source
    } else {
      from == (plan.staged.get(delivery.input) else delivery.input)
    }
}

// Copies each input to where one rename can put it in its queue. `is_resumed` is set if an earlier
// run has done so and was cut short. Its copies may be the last, so they stay.
pub fn stage_copies(root: io.Folder, plan: Plan, is_resumed: Bool) {
  // Each staged copy is of its own input, and none is left out.
  claim before io.Folder.copy_file(_, from, to, _) {
    any delivery in plan.deliveries { is_copy_for(plan, delivery, from, to) }
  }

  claim if succeeds {
    every delivery in plan.deliveries {
      (any io.Folder.copy_file(_, from, to, _) returned _ { is_copy_for(plan, delivery, from, to) })
        or any is_copy_of(_, from, to) returned true { is_copy_for(plan, delivery, from, to) }
    }
  }

  // No earlier copy is thrown away, and no power cut can leave half of a new one among them.
  claim if is_resumed { io.Folder.remove_tree never called }
  claim before io.Folder.copy_file(_, _, _, durable) { durable or not is_resumed }

  if not is_resumed { root.remove_tree(staging) }
  if plan.deliveries.is_empty() { return }

  make_parents(root, plan.deliveries.map(delivery => "{staging}/{delivery.entry}"))
  for delivery in plan.deliveries {
    source = plan.source_of(delivery.input)
    staged = "{staging}/{delivery.entry}"
    if is_resumed and is_copy_of(root, source, staged) { continue }
    root.copy_file(source, staged, durable: is_resumed)
  }

  root.sync_tree(staging)
}

// Comparing two files is far quicker than syncing a new copy.
fn is_copy_of(root: io.Folder, original: Str, path: Str) -> Bool {
  if not root.exists(path) { return false }
  first = root.open(original)
  second = root.open(path)
  size = first.size()
  if second.size() != size { return false }

  for at in 0..size by piece_size {
    piece = min(piece_size, size - at)
    if first.read_exact(at, piece) != second.read_exact(at, piece) { return false }
  }

  true
}

// Moves one kind of the plan's files out of the pipeline, to the same paths below `archive`.
pub fn withdraw(root: io.Folder, plan: Plan, kind: Withdrawal, archive: Str) {
  // It moves all of those files and no others, and can't delete or overwrite one.
  claim before io.Folder.rename_new(_, from, to, _, _) {
    plan.to_withdraw(kind).has(from) and to == "{archive}/{from}"
  }

  claim if succeeds {
    every path in plan.to_withdraw(kind) { io.Folder.rename_new(from: path) returned _ }
  }

  claim never uses files except [io.Folder.rename_new, io.Folder.make_folders, io.Folder.sync_all]

  // A sync follows the last move.
  claim if succeeds {
    after io.Folder.rename_new returned _ { io.Folder.sync_all returned _ }
  }

  paths = plan.to_withdraw(kind)
  archived = paths.map(path => "{archive}/{path}")
  make_parents(root, archived)
  for at, path in paths { root.rename_new(path, archived[at], durable: false) }
  sync_parents(root, archived + paths)
}

// Moves files that an interrupted run took out back to their places.
pub fn put_back(root: io.Folder, archived: Map<Text, Text>) {
  claim never uses files except [io.Folder.rename_new, io.Folder.make_folders, io.Folder.sync_all]

  make_parents(root, archived.keys())
  for place, path in archived { root.rename_new(path, place, durable: false) }
  sync_parents(root, archived.keys() + archived.values())
}

spec fn were_read_alike(path: Str, other: Str) -> Bool {
  any io.Folder.read(_, first, _) returned contents {
    first == path
      and any io.Folder.read(_, second, _) returned same { second == other and same == contents }
  }
}

// Moves each correction to the path that it corrects. If its staged copy is all that's left, that's
// copied instead, since it still has to be requeued.
pub fn put_in_place(root: io.Folder, corrections: Map<Text, Text>) {
  claim before io.Folder.rename_new(_, from, to, _, _) {
    corrections.get(to) is some(source) and source == from
  }

  claim before io.Folder.copy_file(_, from, to, _) {
    corrections.get(to) is some(source)
      and source == from
      and io.Folder.exists(path: to) returned false
  }

  // A correction is only deleted if its place holds the same bytes, and nothing is overwritten.
  claim before io.Folder.remove(_, removed, _) {
    any path, source in corrections {
      source == removed and source != path and were_read_alike(source, path)
    }
  }

  claim never uses files except [
    files.read,
    io.Folder.rename_new,
    io.Folder.copy_file,
    io.Folder.remove,
    io.Folder.make_folders,
    io.Folder.sync_all,
  ]

  claim if succeeds {
    every path, source in corrections {
      source == path
        or io.Folder.rename_new(from: source) returned _
        or io.Folder.copy_file(from: source) returned _
        or io.Folder.remove(path: source) returned _
    }
  }

  make_parents(root, corrections.keys())
  for path, source in corrections {
    if source == path { continue }
    if source.starts_with("{staging}/") {
      if root.exists(path) { fail root.error(path, :exists) }
      root.copy_file(source, path)
      continue
    }

    root.rename_new(source, path, durable: false) catch io.Error { reason: :exists, .. } {
      // A power cut can leave a moved file under both of its names.
      if root.read(path) != root.read(source) { fail root.error(path, :exists) }
      root.remove(source, durable: false)
    }
  }

  sync_parents(root, corrections.keys() + corrections.values())
}

spec fn is_settled(entry: Str) -> Bool {
  io.Folder.exists(path: "{staging}/{entry}") returned false
    or io.Folder.rename_new(to: entry) returned _
    or any io.Folder.stat(_, path) returned found { path == entry and found?.kind == :file }
}

// Moves the staged copies into the queues, in order. A copy that's no longer staged was delivered
// by an earlier run, so none is delivered twice, even if a stage has consumed it since. Any
// other copy was prepared by a run whose plan has changed, and is moved below `unused`.
pub fn requeue(root: io.Folder, entries: [Text], unused: Str) {
  // Only an entry's own staged copy is moved to it.
  claim before io.Folder.rename_new(_, from, to, _, _) {
    entries.has(to) and from == "{staging}/{to}"
  }

  // No staged copy is thrown away, or left behind, unless its queue has a file in that place.
  claim before io.Folder.remove_tree(_, _, _) {
    every entry in entries { is_settled(entry) }
  }

  claim before io.Folder.remove_tree(_, _, _) { set_aside returned _ }

  claim if succeeds {
    every entry in entries { is_settled(entry) }
  }

  make_parents(root, entries)
  for entry in entries {
    staged = "{staging}/{entry}"
    if not root.exists(staged) { continue }

    root.rename_new(staged, entry, durable: false) catch io.Error { reason: :exists, .. } {
      // If it's a file, the pipeline has queued that input itself.
      match root.stat(entry)?.kind {
        some(:file) => {}
        some(:folder) => fail root.error(entry, :is_folder)
        else => fail root.error(entry, :not_file)
      }
    }
  }

  // Until both ends are synced, a power cut could bring back a staged copy that was delivered.
  sync_parents(root, entries + entries.map(entry => "{staging}/{entry}"))
  set_aside(root, Set.of(entries), unused)
  root.remove_tree(staging)
}

fn set_aside(root: io.Folder, entries: Set<Text>, unused: Str) {
  others = staged_entries(root).filter(entry => not entries.has(entry))
  places = others.map(entry => "{unused}/{entry}")
  make_parents(root, places)
  for at, entry in others { root.rename("{staging}/{entry}", places[at], durable: false) }
  sync_parents(root, places)
}

fn make_parents(root: io.Folder, paths: [Text]) {
  for folder in folders_above(paths) {
    if not folder.is_empty() { root.make_folders(folder, durable: false) }
  }

  sync_parents(root, paths)
}

// One sync for each folder is far quicker than one for each file.
fn sync_parents(root: io.Folder, paths: [Text]) { root.sync_all(folders_above(paths)) }

// Returns each folder on the way to any of these paths, once. The root is "".
fn folders_above(paths: [Text]) -> List<Text> {
  var folders = Set<Text>()
  for path in paths {
    var rest = path[..]
    while rest.cut_last('/') is (parent, some(_)) and folders.add(parent) { rest = parent }
    _ = folders.add("")
  }

  folders.keys()
}

expect folders_above(["a/b/c", "a/d", "e"]) == ["a/b", "a", ""]
