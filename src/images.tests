import system { FakeDisk }
import tasks
import ./packing
import ./samples { lettered }

with Fs, Disk, FileInfo, FileControl = FakeDisk.new()

const chip = Chip { word_count: 2, word_width: 1 }

// This takes four chips.
fn sample() -> Store { packing.pack(lettered("a b ab -")) }

fn images_of(packed: Store) -> Map<Text, List<u8>> {
  Map.of(chipset.sockets(packed, chip), socket => {
    ("out/{socket.name()}.bin", socket.image(packed, chip))
  })
}

test "a folder has to be missing or empty" {
  io.make_folders("empty")
  io.make_folders("nested/empty")
  Fs.files["hidden/.keep"] = []
  Fs.files["file"] = []
  file_details.make_symlink("empty", "link")
  file_details.make_symlink("nowhere", "dangling")

  expect check_folder("missing") succeeds and check_folder("missing/too") succeeds
  expect check_folder("empty") succeeds and check_folder("link") succeeds
  expect check_folder("nested") fails io.Error { reason: :not_empty, .. }
  expect check_folder("hidden") fails io.Error { reason: :not_empty, .. }
  expect check_folder("file") fails io.Error { reason: :not_folder, .. }
  expect check_folder("dangling") fails io.Error { reason: :missing, .. }
}

test "a folder that was filled after it was checked is left alone" {
  Fs.files["out/second-0-0.bin"] = [1]
  expect write("out", sample(), chip) fails io.Error { reason: :not_empty, .. }
  expect Fs.files.keys() == ["out/second-0-0.bin"]
}

test "a disk that fills up is left with no images" {
  io.make_folders("out")
  Fs.free_bytes = each(0..8)
  expect write("out", sample(), chip) fails io.Error { reason: :full, .. }
  expect Fs.files.is_empty()
}

test "whichever change fails, there are all of the images or none" {
  failing = each(0..40)
  Fs.failing_changes = [failing]
  count = write("out", sample(), chip) catch io.Error(_) {
    expect Fs.files.is_empty()
    return
  }

  expect count == 4 and Fs.files == images_of(sample())
  expect Fs.changes_tried < 40
}

test "a disk whose syncs all fail from some point on has all of the images or none" {
  Fs.syncs_before_failure = each(0..12)
  _ = write("out", sample(), chip) catch io.Error(_) {
    expect Fs.files.is_empty()
    return
  }

  expect Fs.files == images_of(sample())
}

test "it says so if it can't take an image back" {
  io.make_folders("out")
  Fs.free_bytes = 7
  FileControl.remove_in.answer_next(:failed(:denied))
  expect write("out", sample(), chip) fails LeftBehind { .. }
}

test "of several runs at once, one writes its images and the others write none" {
  // The last has only a dispatch table, so none of its names is in another's way.
  var dispatching = lettered("- -")
  dispatching.dispatch_table = [0, 1]
  stores = [sample(), packing.pack(lettered("a b c")), packing.pack(dispatching)]
  has_written = simulate(only: [], () => tasks.map(stores, packed => {
    _ = write("out", packed, chip) catch io.Error { reason: :not_empty, .. } { return false }
    true
  }))

  expect has_written.count(has => has) == 1
  expect Fs.files == images_of(stores[has_written.find(true) else panic("one has")])
}
