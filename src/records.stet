// What each recall leaves in its numbered folder below .recall.
import io

const records = ".recall"

pub fn folder_of(number: Int) -> Text { "{records}/{number}" }
pub fn archive_of(number: Int) -> Text { "{folder_of(number)}/withdrawn" }
pub fn report_of(number: Int) -> Text { "{folder_of(number)}/report.txt" }

// The numbers that have folders, highest first.
fn numbers(root: io.Folder) -> List<Int> {
  names = root.list_names(records) catch io.Error { reason: :missing, .. } { return [] }
  names.filter_map(name => u32.of(try name.to_u64())).map(n => Int(n)).sorted().reversed()
}

// Makes the folder for a new recall, and returns its number.
pub fn begin(root: io.Folder, report: Str) -> Int {
  number = (numbers(root).first() else 0) + 1
  root.make_folders(folder_of(number))
  root.save(report_of(number), report)
  number
}
