// Where a pipeline keeps its files, as its pipeline.json says. Every path in this program is
// relative to the pipeline's folder.
import json { Json }
import ./refusal { Refusal }

pub const file_name = "pipeline.json"
pub const note_suffix = ".note.json"

// A path has just one spelling, so paths can be compared as text. Hidden files are never part of
// the pipeline, which leaves it free to use them for unfinished writes.
pub type PlainPath = Text
  where is_plain(it), "must be a relative path, with no part that's empty or begins with a dot"

fn is_plain(path: Str) -> Bool {
  path.split('/').all(name => not name.is_empty() and not name.starts_with("."))
}

pub data Stage { name: Text, queue: PlainPath, results: PlainPath, markers: PlainPath }
pub data Layout { counters: PlainPath, stages: List<Stage> }

Layout is Json

pub fn parse(contents: [u8]) -> Layout {
  // No folder is the same as another, or inside one.
  claim if succeeds { are_all_apart(result.folders()) }

  layout = json.decode_strict<Layout>(contents) catch e {
    fail Refusal { reason: "{file_name}: {e}" }
  }

  folders = layout.folders()
  for at, folder in folders {
    for other in folders[..at] {
      if overlap(folder, other) {
        fail Refusal { reason: "{file_name}: the folders {other} and {folder} overlap" }
      }
    }
  }

  layout
}

spec fn are_all_apart(folders: [Text]) -> Bool {
  every at in 0..folders.size {
    every earlier in 0..at { are_apart(folders[at], folders[earlier]) }
  }
}

spec fn are_apart(folder: Str, other: Str) -> Bool {
  folder != other and not is_inside(folder, other) and not is_inside(other, folder)
}

pub fn overlap(folder: Str, other: Str) -> Bool {
  folder == other or is_inside(folder, other) or is_inside(other, folder)
}

fn is_inside(path: Str, folder: Str) -> Bool {
  claim result == path.starts_with("{folder}/")

  path.strip_prefix(folder) is some(rest) and rest.starts_with("/")
}

pub fn Layout.folders(self) -> List<Text> {
  var folders: List<Text> = [@counters]
  for stage in @stages { folders.extend([stage.queue, stage.results, stage.markers]) }
  folders
}

pub fn Layout.is_counter(self, path: Str) -> Bool { is_inside(path, @counters) }

// Returns the number of the stage that makes this result, or none if it isn't a result.
pub fn Layout.maker_of(self, path: Str) -> Size? {
  claim if result is some(number) {
    number < @stages.size and is_inside(path, @stages[number].results)
  }

  claim (result is none)
    == (path.ends_with(".note.json")
      or every stage in @stages { not is_inside(path, stage.results) })

  if path.ends_with(note_suffix) { return none }
  @stages.find_where(stage => is_inside(path, stage.results))
}

pub fn Layout.can_be_input(self, path: Str) -> Bool {
  @is_counter(path) or @maker_of(path) is not none
}

pub fn note_of(result_path: Str) -> Text { "{result_path}{note_suffix}" }

pub fn Stage.marker_of(self, result_path: Str) -> Text {
  below = result_path.strip_prefix(@results) else panic("the result is this stage's")
  "{@markers}{below}.done"
}

// A queued copy keeps its input's whole path, so two inputs of the same name can't collide.
pub fn Stage.queue_entry_of(self, input: Str) -> Text { "{@queue}/{input}" }
