import system { FakeDisk }
import ./link { Link }
import ./store { Store, create, open }

with Fs, Disk, FileInfo, FileControl = FakeDisk.new()

fn new_store() -> Store {
  create("port", Link { address: "a@b", peer: "c@d", size_limit: 1000, allowance: 1000 })
  open("port")
}

test "a mail that wasn't read is still there to read, whenever the power fails" {
  opened = new_store()
  io.save("port/incoming/0.eml", "new")
  Disk.power_loss_after = each(0..8)
  opened.inbox().remove("0.eml", sha256.sha256("old")) catch _ {}
  Disk.restart(each(0..10))

  reopened = open("port")
  inbox = reopened.inbox()
  expect inbox.files().map(file => inbox.read_mail(file).utf8_lossy()) == ["new"]
}

test "a file that has gone, or become a folder, isn't removed or rejected" {
  opened = new_store()
  is_folder = each(false, true)
  if is_folder { io.make_folders("port/incoming/0") }

  opened.inbox().remove("0", sha256.sha256("old"))
  expect opened.inbox().reject("0", sha256.sha256("old"))
    == "port/incoming/0 (since replaced or removed)"
  expect io.exists("port/incoming/0") == is_folder and io.list_names("port/rejected") == []
}
