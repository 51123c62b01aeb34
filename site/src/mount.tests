import ./helpers { put }

test "a bone leaves the crate when it's attached, and can't be used again" {
  var mount = Mount([:thigh, :thigh, :claw])
  expect mount.attach(put(:thigh, 0, 0)) and mount.left(:thigh) == 1
  expect mount.attach(put(:thigh, 0, 1)) and mount.left(:thigh) == 0
  expect not mount.attach(put(:thigh, 0, 2))
  expect not mount.attach(put(:spine, 0, 2))
}

test "a bone needs a free socket whose joint fits" {
  var mount = Mount([:thigh, :spine, :claw, :skull])
  expect not mount.attach(put(:claw, 0, 0))
  expect not mount.attach(put(:thigh, 0, 4))
  expect not mount.attach(put(:thigh, 1, 0))
  expect mount.attach(put(:thigh, 0, 0))
  expect not mount.attach(put(:spine, 0, 0))
  expect not mount.attach(put(:spine, 1, 0))
  expect mount.attach(put(:claw, 1, 0))
  expect not mount.attach(put(:skull, 2, 0))
}

test "the options are the bones that are left, in the sockets that they fit" {
  var mount = Mount([:thigh, :spine, :skull])
  expect mount.attach(put(:thigh, 0, 2))
  expect mount.options()
    == [put(:spine, 0, 0), put(:spine, 0, 1), put(:spine, 0, 3), put(:skull, 1, 0)]
  expect Mount([]).options().is_empty()
}
