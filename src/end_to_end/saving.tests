// Saving over earlier pictures, beside other runs and on a disk that fails.
import server/scenarios {
  CommandResult, check_concurrent, main_host, read_file, read_file_bytes, run_command, write_file,
}
import ../main { with_tool }
import ./helpers { look_at, make_folder, names_in, pictures_in, saved_colors, set_permissions }

// From ten stages up, their numbers are padded.
const stage_counts = [0, 1, 3, 9, 10, 12]

test "a folder that can't be made exits with 3" with scenarios {
  with_tool(() => { expect run_command("file --size 2x2").exit_code == 3 })
}

test "a picture that can't be saved exits with 3, and reports no success" with scenarios {
  name = each("bloom.ppm", "stage-2-of-3.ppm", "compromises.ppm")
  with_tool(() => {
    // The first run leaves a folder where the second has to save that picture.
    expect run_command("out/{name} --size 2x2").exit_code == 0
    result = run_command("out --size 2x2")
    expect result.exit_code == 3 and result.stdout == "" and result.stderr.contains(name)
  })
}

test "a second run replaces the first one's pictures, whatever their count" with scenarios {
  with_tool(() => {
    expect run_command("out --size 4x4 --stages 8").exit_code == 0
    expect run_command("out --size 3x2 --stages 1").exit_code == 0
    expect Set.of(saved_colors("out/bloom.ppm", 3, 2)).size == 6
    expect saved_colors("out/compromises.ppm", 3, 2).size == 6
    expect names_in("out") == ["bloom.ppm", "compromises.ppm", "stage-1-of-1.ppm"]
  })
}

test "a run leaves the same pictures in a used folder as in a new one" with scenarios {
  (earlier, later) = (each(stage_counts), each(stage_counts))
  with_tool(() => {
    expect run_command("used --size 3x3 --stages {earlier}").exit_code == 0
    expect run_command("used --size 4x2 --stages {later}").exit_code == 0
    expect run_command("new --size 4x2 --stages {later}").exit_code == 0
    expect pictures_in("used") == pictures_in("new")
  })
}

test "a run removes stray stages, and none of the artist's own files" with scenarios {
  stages = ["stage-2-of-8.ppm", "stage-02-of-12.ppm", "stage-0000000007-of-1000000000.ppm"]
  her_own = [
    "notes.txt",
    "stage-2-of-8-keep.ppm",
    "stage-9-of-8.ppm",
    "stage-0-of-8.ppm",
    "stage-2-of-12.ppm",
    "kept/stage-2-of-8.ppm",
    "stage-3-of-8.ppm/stage-2-of-8.ppm",
  ]

  with_tool(() => {
    for name in ["kept", "stage-3-of-8.ppm", "stage-4-of-8.ppm"] { make_folder("out/{name}") }
    for name in stages { write_file("out/{name}", "old") }
    for name in her_own { write_file("out/{name}", "mine") }
    expect run_command("out --size 1x1 --stages 0")
      == CommandResult { stdout: "Placed 1 of the 8 colors of a 2x2x2 cube.\n" }
    for name in stages { expect not names_in("out").has(name) }
    for name in her_own { expect read_file("out/{name}") == "mine" }
    expect names_in("out/stage-4-of-8.ppm").is_empty()
  })
}

test "a refused canvas or a bad command line removes nothing" with scenarios {
  (options, exit_code) = each(("--wall 2,0:2,8", 1), ("--start 9,9", 1), ("--stages -1", 2))
  with_tool(() => {
    expect run_command("out --size 3x3 --stages 2").exit_code == 0
    earlier = pictures_in("out")
    expect run_command("out --size 9x9 {options}").exit_code == exit_code
    expect pictures_in("out") == earlier
  })
}

test "two runs into one folder at once leave the pictures of one or the other" with scenarios {
  other = "out --size 4x2 --stages {each(1, 2)}"
  with_tool(() => check_concurrent("out --size 3x3 --stages 1", other))
}

test "pictures can be saved on a disk that has no locks" with scenarios {
  with_tool(() => {
    main_host().edit_disk(disk => { disk.has_flock = false })
    expect run_command("out --size 2x2").exit_code == 0
    expect Set.of(saved_colors("out/bloom.ppm", 2, 2)).size == 4
  })
}

test "a disk that fills up doesn't leave the last print's map beside the new print" with scenarios {
  with_tool(() => {
    expect run_command("out --size 2x2 --stages 0").exit_code == 0

    // There's room for one picture of this size, but not for two.
    main_host().edit_disk(disk => { disk.free_bytes = 300 })
    expect run_command("out --size 8x8 --stages 0").exit_code == 3
    expect saved_colors("out/bloom.ppm", 8, 8).size == 64
    expect read_file_bytes("out/compromises.ppm") is none
  })
}

test "whatever stops a run, there's a whole print, and only its own stages and map" with scenarios {
  earlier_stages = each(2, 3)
  with_tool(() => {
    expect run_command("out --size 3x3 --stages {earlier_stages}").exit_code == 0
    expect run_command("undisturbed --size 4x2 --stages 2").exit_code == 0
    (earlier, later) = (pictures_in("out"), pictures_in("undisturbed"))

    result = simulate(() => run_command("out --size 4x2 --stages 2"))
    left = pictures_in("out")
    if result.exit_code == 0 { expect left == later }
    its_own = if left.get("bloom.ppm") == later.get("bloom.ppm") { later } else { earlier }
    expect left.has("bloom.ppm")
    for name, picture in left { expect its_own.get(name) == some(picture) }

    expect run_command("out --size 4x2 --stages 2").exit_code == 0
    expect pictures_in("out") == later
  })
}

test "a write-protected picture stops a run before any picture is changed" with scenarios {
  name = each("bloom.ppm", "stage-1-of-2.ppm", "stage-2-of-2.ppm", "compromises.ppm")
  stages = each(0, 2, 3)
  with_tool(() => {
    expect run_command("out --size 3x3 --stages 2").exit_code == 0
    earlier = pictures_in("out")
    set_permissions("out/{name}", 0o444)
    result = run_command("out --size 4x2 --stages {stages}")
    expect result.exit_code == 3 and result.stderr.contains(name)
    expect pictures_in("out") == earlier
  })
}

test "a print that's an ordinary file keeps its permissions" with scenarios {
  with_tool(() => {
    write_file("out/bloom.ppm", "old")
    set_permissions("out/bloom.ppm", 0o640)
    expect run_command("out --size 2x2").exit_code == 0
    expect look_at("out/bloom.ppm") is :file(_, 0o640)
  })
}
