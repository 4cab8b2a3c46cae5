// Saves a set of charts in a folder that may hold the team's own files too.
import file_changes { SaveOptions }
import io

pub data Chart { name: Text, contents: Text }

// A file that we didn't write has a chart's name.
pub data InTheWay { name: Text }

// The only charts that come and go are the students' sheets.
pub const sheet_prefix = "student-"

// Replaces the charts of an earlier run, and removes the sheets of students who have left the team.
pub fn publish(path: Path, charts: [Chart]) {
  claim before io.Folder.remove(_, removed, _) { is_ours(name: removed) returned true }
  claim before file_changes.SaveBatch.stage(_, _, saved, _, _) {
    io.Folder.exists(path: saved) returned false or is_ours(name: saved) returned true
  }

  claim never uses files except [
    files.read,
    io.Folder.open_or_create,
    io.Folder.lock,
    io.Folder.remove,
    file_changes.save_many,
    file_changes.SaveBatch.stage,
  ]

  folder = io.Folder.open_or_create(path)
  _lock = folder.lock()
  for chart in charts {
    if folder.exists(chart.name) and not is_ours(folder, chart.name) {
      fail InTheWay { name: folder.name_of(chart.name) }
    }
  }

  file_changes.save_many(batch => {
    for chart in charts {
      batch.stage(folder, chart.name, SaveOptions { mode: 0o666 }, add => {
        add("{signature(chart.name)}\n{chart.contents}\n")
      })
    }
  })

  for name in folder.list_names() {
    is_stale = name.starts_with(sheet_prefix) and not charts.any(chart => chart.name == name)
    if is_stale and is_ours(folder, name) { folder.remove(name) }
  }
}

// A chart begins with this. It has the file's name, so a copy that's kept under another name
// belongs to the user.
fn signature(name: Str) -> Text {
  "<!-- {name} is written by taskcharts, which will replace it. -->"
}

fn is_ours(folder: io.Folder, name: Str) -> Bool {
  if folder.stat(name)?.kind is not some(:file) { return false }
  expected = signature(name)
  file = folder.open(name)
  file.read_exact(0, expected.size) is some(start) and start == expected.bytes
}
