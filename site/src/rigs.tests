import ./train { Train, duct }

test "every rig can run, and all but the bare one turn the duct roller" {
  rig = each(Rig.all)
  built = Train.of([plate_mount, duct_mount] + rig.mounts())
  expect built.is_turning(duct) == (rig != :bare)
  for roller in 2..built.mounts.size { expect built.is_turning(roller) }
}
