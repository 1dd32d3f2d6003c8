expect PictureFile.print.path("out").display() == "out/{print_name}"
expect PictureFile.map.path("out").display() == "out/{map_name}"

expect stage_name(2, 8) == "stage-2-of-8.ppm"
expect stage_name(2, 12) == "stage-02-of-12.ppm"

test "every name that a run could write is a stage's" {
  for count in 1..=120 {
    for number in 1..=count { expect is_stage_name(stage_name(number, count)) }
  }

  expect is_stage_name(stage_name(1, 1 << 56))
}

test "a name that only looks like a stage's isn't one" {
  for name in [
    "",
    "stage-2-of-8-keep.ppm",
    "stage-2-of-8.ppm.bak",
    "stage-2-of-8.ppm.ppm",
    "stage-2-of-8",
    "my-stage-2-of-8.ppm",
    "Stage-2-of-8.ppm",
    "stage-2-of-8.PPM",
    "stage-9-of-8.ppm",
    "stage-0-of-8.ppm",
    "stage-0-of-0.ppm",
    "stage-2-of-12.ppm",
    "stage-02-of-8.ppm",
    "stage-02-of-08.ppm",
    "stage-+2-of-12.ppm",
    "stage--2-of-12.ppm",
    "stage--of-.ppm",
    stage_name(1, (1 << 56) + 1),  // --stages refuses this count.
    "stage-99999999999999999999-of-99999999999999999999.ppm",
  ] {
    expect not is_stage_name(name)
  }
}
