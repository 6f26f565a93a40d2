import system { FakeDisk }

fn disk_with_images() -> FakeDisk {
  var disk = FakeDisk.new()
  disk.files["images/old"] = copy "bootpumpfans".bytes
  disk.files["images/new"] = copy "bootfans".bytes
  disk.files["images/.newer.part"] = []
  disk.files["images/drafts/newer"] = copy "boot".bytes
  disk
}

with Fs, Disk, FileInfo, FileControl = disk_with_images()

test "the folder's files are images, and hidden ones and subfolders aren't" {
  library = load("images", "new")
  expect library.newest == sha256("bootfans")
  expect library.images.keys() == [sha256("bootfans"), sha256("bootpumpfans")]
}

test "each image that's named is recalled, by its bytes" {
  Fs.files["images/older"] = copy "boot".bytes
  Fs.files["images/copy"] = copy "bootpumpfans".bytes
  expect load("images", "new").recalled.is_empty()
  expect load("images", "new", ["copy", "older", "older"]).recalled.keys()
    == [sha256("bootpumpfans"), sha256("boot")]
}
