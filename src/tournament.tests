test "each kind of touch is in its column of README.md's table" {
  columns = Phase.all.map(
    phase => Kind.all.filter(kind => kind.phase == phase).map(kind => kind.code).join(" ")
  )
  expect columns == ["sl si ss sd", "rf rt rc rh", "fh fq fw", "ar as ac ah at af", "bl bb"]
}
