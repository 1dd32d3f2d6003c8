// These tests run the real main on a simulated machine.
import server/scenarios {
  CommandResult, check_concurrent, main_host, read_file, read_file_bytes, run_command, write_file,
}
import ./end_to_end/helpers {
  in_the_way, look_at, make_folder, make_hard_link, make_link, names_in, on_disk, one_dark_pixel,
  pictures_in, saved_colors, set_permissions,
}

pub fn with_tool(scene: fn()) {
  scenarios.run(main, autostart: false, files: [("file", "not a folder")], scene)
}

test "a bad option is named, and exits with 2" with scenarios {
  with_tool(() => {
    for (option, value) in [
      ("--size", "0x5"),
      ("--size", "5"),
      ("--size", "8193x8192"),
      ("--start", "1"),
      ("--start", "1,99999999999"),
      ("--wall", "1,1"),
      ("--wall", "1,1:2,2:"),
      ("--wall-width", "0"),
      ("--first-hue", "360"),
      ("--paper", "transparent"),
      ("--shape", "star"),
      ("--stages", "-1"),
    ] {
      result = run_command("out {option} {value}")
      expect result.exit_code == 2 and result.stderr.contains(option)
    }
  })
}

test "a folder that can't be made exits with 3" with scenarios {
  with_tool(() => { expect run_command("file --size 2x2").exit_code == 3 })
}

test "a picture that can't be saved exits with 3, and reports no success" with scenarios {
  name = each("bloom.ppm", "stage-2-of-3.ppm", "compromises.ppm")
  with_tool(() => {
    // The first run leaves a folder where the second has to save that picture.
    expect run_command("out/{name} --size 2x2").exit_code == 0
    result = run_command("out --size 2x2")
    expect result.exit_code == 3 and result.stdout == "" and result.stderr.contains(name)
  })
}

test "a second run replaces the first one's pictures, whatever their count" with scenarios {
  with_tool(() => {
    expect run_command("out --size 4x4 --stages 8").exit_code == 0
    expect run_command("out --size 3x2 --stages 1").exit_code == 0
    expect Set.of(saved_colors("out/bloom.ppm", 3, 2)).size == 6
    expect saved_colors("out/compromises.ppm", 3, 2).size == 6
    expect names_in("out") == ["bloom.ppm", "compromises.ppm", "stage-1-of-1.ppm"]
  })
}

// From ten stages up, their numbers are padded.
const stage_counts = [0, 1, 3, 9, 10, 12]

test "a run leaves the same pictures in a used folder as in a new one" with scenarios {
  (earlier, later) = (each(stage_counts), each(stage_counts))
  with_tool(() => {
    expect run_command("used --size 3x3 --stages {earlier}").exit_code == 0
    expect run_command("used --size 4x2 --stages {later}").exit_code == 0
    expect run_command("new --size 4x2 --stages {later}").exit_code == 0
    expect pictures_in("used") == pictures_in("new")
  })
}

test "a run removes stray stages, and none of the artist's own files" with scenarios {
  stages = ["stage-2-of-8.ppm", "stage-02-of-12.ppm", "stage-0000000007-of-1000000000.ppm"]
  her_own = [
    "notes.txt",
    "stage-2-of-8-keep.ppm",
    "stage-9-of-8.ppm",
    "stage-0-of-8.ppm",
    "stage-2-of-12.ppm",
    "kept/stage-2-of-8.ppm",
    "stage-3-of-8.ppm/stage-2-of-8.ppm",
  ]

  with_tool(() => {
    for name in ["kept", "stage-3-of-8.ppm", "stage-4-of-8.ppm"] { make_folder("out/{name}") }
    for name in stages { write_file("out/{name}", "old") }
    for name in her_own { write_file("out/{name}", "mine") }
    expect run_command("out --size 1x1 --stages 0")
      == CommandResult { stdout: "Placed 1 of the 8 colors of a 2x2x2 cube.\n" }
    for name in stages { expect not names_in("out").has(name) }
    for name in her_own { expect read_file("out/{name}") == "mine" }
    expect names_in("out/stage-4-of-8.ppm").is_empty()
  })
}

test "a refused canvas or a bad command line removes nothing" with scenarios {
  (options, exit_code) = each(("--wall 2,0:2,8", 1), ("--start 9,9", 1), ("--stages -1", 2))
  with_tool(() => {
    expect run_command("out --size 3x3 --stages 2").exit_code == 0
    earlier = pictures_in("out")
    expect run_command("out --size 9x9 {options}").exit_code == exit_code
    expect pictures_in("out") == earlier
  })
}

test "two runs into one folder at once leave the pictures of one or the other" with scenarios {
  other = "out --size 4x2 --stages {each(1, 2)}"
  with_tool(() => check_concurrent("out --size 3x3 --stages 1", other))
}

test "pictures can be saved on a disk that has no locks" with scenarios {
  with_tool(() => {
    main_host().edit_disk(disk => { disk.has_flock = false })
    expect run_command("out --size 2x2").exit_code == 0
    expect Set.of(saved_colors("out/bloom.ppm", 2, 2)).size == 4
  })
}

test "a disk that fills up doesn't leave the last print's map beside the new print" with scenarios {
  with_tool(() => {
    expect run_command("out --size 2x2 --stages 0").exit_code == 0

    // There's room for one picture of this size, but not for two.
    main_host().edit_disk(disk => { disk.free_bytes = 300 })
    expect run_command("out --size 8x8 --stages 0").exit_code == 3
    expect saved_colors("out/bloom.ppm", 8, 8).size == 64
    expect read_file_bytes("out/compromises.ppm") is none
  })
}

test "whatever stops a run, there's a whole print, and only its own stages and map" with scenarios {
  earlier_stages = each(2, 3)
  with_tool(() => {
    expect run_command("out --size 3x3 --stages {earlier_stages}").exit_code == 0
    expect run_command("undisturbed --size 4x2 --stages 2").exit_code == 0
    (earlier, later) = (pictures_in("out"), pictures_in("undisturbed"))

    result = simulate(() => run_command("out --size 4x2 --stages 2"))
    left = pictures_in("out")
    if result.exit_code == 0 { expect left == later }
    its_own = if left.get("bloom.ppm") == later.get("bloom.ppm") { later } else { earlier }
    expect left.has("bloom.ppm")
    for name, picture in left { expect its_own.get(name) == some(picture) }

    expect run_command("out --size 4x2 --stages 2").exit_code == 0
    expect pictures_in("out") == later
  })
}

test "a write-protected picture stops a run before any picture is changed" with scenarios {
  name = each("bloom.ppm", "stage-1-of-2.ppm", "stage-2-of-2.ppm", "compromises.ppm")
  stages = each(0, 2, 3)
  with_tool(() => {
    expect run_command("out --size 3x3 --stages 2").exit_code == 0
    earlier = pictures_in("out")
    set_permissions("out/{name}", 0o444)
    result = run_command("out --size 4x2 --stages {stages}")
    expect result.exit_code == 3 and result.stderr.contains(name)
    expect pictures_in("out") == earlier
  })
}

test "a print takes the place of a link, and the kept print that it led to stays" with scenarios {
  target = each("kept/best.ppm", "stage-2-of-3.ppm", "stage-2-of-8.ppm", "compromises.ppm", "gone")
  with_tool(() => {
    write_file("out/kept/best.ppm", "mine")
    make_link("out/bloom.ppm", target)
    expect run_command("out --size 16x16 --seed 7") == run_command("new --size 16x16 --seed 7")
    expect read_file("out/kept/best.ppm") == "mine"
    expect saved_colors("out/bloom.ppm", 16, 16) == saved_colors("new/bloom.ppm", 16, 16)
    expect names_in("out").filter(name => name != "kept") == names_in("new")
  })
}

// What an artist might have in and around her folder. A run with one stage saves the first three.
table Place     | path: Str {
  print         | "out/bloom.ppm"
  stage         | "out/stage-1-of-1.ppm"
  map           | "out/compromises.ppm"
  earlier_stage | "out/stage-2-of-8.ppm"
  beside        | "out/mine.ppm"
  below         | "out/kept/best.ppm"
  outside       | "outside.ppm"
}

// A detour is a symbolic link that's written by way of the folder above, as in ../out/mine.ppm.
type Thing = file | protected_file | subfolder | link(Place) | detour(Place) | hard_link(Place)
type Clutter = Map<Place, Thing>

// The path of `to` from the folder that holds `at`, by way of `top` if that holds them both.
fn relative_path(at: Place, to: Place, top: Str) -> Text {
  common = if at.path.starts_with(top) and to.path.starts_with(top) { top } else { "" }
  "../".repeat(at.path.trim_prefix(common).count("/")) + to.path.trim_prefix(common)
}

fn set_up(clutter: Clutter) {
  make_folder("out/kept")
  for place, thing in clutter {
    match thing {
      :subfolder => make_folder(place.path)
      :link(target) => make_link(place.path, relative_path(place, target, "out/"))
      :detour(target) => make_link(place.path, relative_path(place, target, ""))
      :hard_link(twin) if clutter.get(twin) == :file and look_at(twin.path) != :nothing =>
        make_hard_link(place.path, twin.path)
      :file | :protected_file | :hard_link(_) => write_file(place.path, place.name)
    }

    if thing == :protected_file { set_permissions(place.path, 0o444) }
  }

  on_disk(here => here.sync_tree())
}

type End = replaceable | subfolder | off_limits

// Where the links from `first` end. Only a stage's have to stay in the folder all the way.
fn follow(clutter: Clutter, first: Place) -> End {
  var place = first
  for _ in Place.all {
    // A name with nothing at it does as well as a file.
    match clutter.get(place) else Thing.file {
      :detour(_) | :link(:outside) if first is :stage | :earlier_stage => return :off_limits
      :link(target) | :detour(target) => place = target
      _ if place == :outside => return :off_limits
      :file | :hard_link(_) => return :replaceable
      :protected_file => return :off_limits
      :subfolder => return :subfolder
    }
  }

  :off_limits  // They go round in a loop.
}

fn check_run_among(clutter: Clutter) {
  saved = [Place.print, :stage, :map]
  can_save = saved.all(place => follow(clutter, place) == :replaceable)
    and follow(clutter, :earlier_stage) != :off_limits

  set_up(clutter)
  var expected = Map.of(Place.all, place => (place, look_at(place.path)))
  if can_save {
    expect run_command("new/out --size 2x2 --stages 1").exit_code == 0
    for place in saved { expected[place] = look_at("new/{place.path}") }
    if follow(clutter, :earlier_stage) == :replaceable { expected[:earlier_stage] = :nothing }
  }

  expect run_command("out --size 2x2 --stages 1").exit_code == if can_save { 0 } else { 3 }
  for place, found in expected { expect look_at(place.path) == found }
}

test "whatever is in the folder, a run saves its own pictures and changes nothing else" (
  clutter: Clutter,
) with scenarios {
  with_tool(() => check_run_among(clutter))
}

test "whatever a picture's name links to, a run changes nothing but its own pictures"
    with scenarios {
  (picture, target) = (each(Place.print, :stage, :map, :earlier_stage), each(Place.all))
  thing: Thing? = each(none, :file, :protected_file, :subfolder, :link(:below), :link(picture))
  var clutter = Map<Place, Thing>()
  if thing is some(there) { clutter[target] = there }
  clutter[picture] = each(Thing.link(target), :detour(target))
  with_tool(() => check_run_among(clutter))
}

test "whatever stops a run, bloom.ppm is still the link or else the whole print" with scenarios {
  with_tool(() => {
    set_up(Map.of_pairs([(Place.below, Thing.file), (Place.print, Thing.link(:below))]))
    (link, kept) = (look_at("out/bloom.ppm"), look_at("out/kept/best.ppm"))
    expect run_command("undisturbed --size 4x2 --stages 0").exit_code == 0

    result = simulate(() => run_command("out --size 4x2 --stages 0"))
    left = look_at("out/bloom.ppm")
    expect left == look_at("undisturbed/bloom.ppm") or (left == link and result.exit_code != 0)
    expect look_at("out/kept/best.ppm") == kept
  })
}

test "a print that's an ordinary file keeps its permissions" with scenarios {
  with_tool(() => {
    write_file("out/bloom.ppm", "old")
    set_permissions("out/bloom.ppm", 0o640)
    expect run_command("out --size 2x2").exit_code == 0
    expect look_at("out/bloom.ppm") is :file(_, 0o640)
  })
}

test "--invert without a stencil is a bad command line" with scenarios {
  with_tool(() => {
    result = run_command("out --size 4x4 --invert")
    expect result.exit_code == 2 and result.stderr.contains("--invert needs --stencil")
  })
}

const one_pixel = CommandResult { stdout: "Placed 1 of the 8 colors of a 2x2x2 cube.\n" }

test "a folder that ends in /. gets its pictures" with scenarios {
  with_tool(() => {
    write_file("out/notes.txt", "mine\n")
    expect run_command("out/. --size 4x4") == CommandResult {
      stdout: "Placed 16 of the 27 colors of a 3x3x3 cube.\n"
        + "The worst compromises, ringed in compromises.ppm:\n"
        + "  #ffffff at 1,2 was 441.7 from its neighbors' average\n"
        + "  #00ffff at 2,1 was 220.5 from its neighbors' average\n"
        + "  #00ff00 at 3,3 was 201.4 from its neighbors' average\n"
        + "  #0000ff at 2,0 was 196.3 from its neighbors' average\n"
        + "  #7f007f at 3,2 was 190.8 from its neighbors' average\n",
    }

    write_file("plain/notes.txt", "mine\n")
    expect run_command("plain --size 4x4").exit_code == 0
    expect pictures_in("out") == pictures_in("plain")
  })
}

test "a print that's saved in a folder that ends in /. can be read back as a stencil"
    with scenarios {
  with_tool(() => {
    expect run_command("out/. --size 4x4").exit_code == 0
    expect run_command("copy --stencil out/bloom.ppm --auto-start").stdout.lines() == [
      "Placed 9 of the 27 colors of a 3x3x3 cube.",
      "Added 1 starting point: 2,2",
      "The worst compromises, ringed in compromises.ppm:",
      "  #ff007f at 2,3 was 298.5 from its neighbors' average",
      "  #ff00ff at 0,1 was 191.0 from its neighbors' average",
      "  #7f007f at 3,0 was 190.7 from its neighbors' average",
      "  #00ff00 at 3,2 was 180.3 from its neighbors' average",
      "  #007f7f at 3,1 was 156.0 from its neighbors' average",
    ]
  })
}

test "a stencil is found to be in the way in a folder that ends in /." with scenarios {
  with_tool(() => {
    expect run_command("out/. --size 4x4").exit_code == 0
    write_file("out/stage-2-of-8.ppm", one_dark_pixel)
    expect run_command("out/. --stencil out/stage-2-of-8.ppm") == in_the_way("out/stage-2-of-8.ppm")
  })
}

test "a missing folder that ends in /./. is made, along with the one above it" with scenarios {
  with_tool(() => {
    expect run_command("new/deeper/./. --size 1x1") == one_pixel
    expect run_command("dot --size 1x1") == one_pixel
    expect pictures_in("new/deeper") == pictures_in("dot")
  })
}

test "the working folder gets its pictures when it's written as ./." with scenarios {
  with_tool(() => {
    write_file("dot.pbm", "P1\n2 1\n10\n")
    expect run_command("./. --stencil dot.pbm") == one_pixel
    expect run_command("dot --stencil dot.pbm") == one_pixel
    for name, picture in pictures_in("dot") { expect read_file_bytes(name) == picture }
  })
}

// What can follow a folder's path and still name that folder.
table Tail | text: Str {
  slash    | "/"
  dot      | "/."
}

type Tails = List<Tail> where it.size <= 5

test "a folder is made, cleared and guarded alike, however its path ends" (tails: Tails)
    with scenarios {
  folder = "new/out" + tails.map(tail => tail.text).join("")
  with_tool(() => {
    for options in [
      "--size 3x3 --stages 2",
      "--stencil FOLDER/bloom.ppm",
      "--stencil FOLDER/stage-1-of-2.ppm",
      "--stencil FOLDER/compromises.ppm",
      "--size 4x2 --stages 1",
    ] {
      result = run_command("{folder} {options.replace("FOLDER", "new/out")}")
      plain = run_command("plain {options.replace("FOLDER", "plain")}")
      expect result == CommandResult { ..plain, stderr: plain.stderr.replace("plain", "new/out") }
      expect pictures_in("new/out") == pictures_in("plain")
    }
  })
}

test "a failure is reported the same for a folder that ends in /. as in /" with scenarios {
  (folder, tail) = (each("file", "file/below", "out"), each("/.", "/./."))
  with_tool(() => {
    write_file("out/stage-1-of-3.ppm/notes.txt", "mine")
    plain = run_command("{folder}/ --size 2x2")
    expect plain.exit_code == 3 and run_command("{folder}{tail} --size 2x2") == plain
  })
}

test "runs take turns in a folder, however its path ends" with scenarios {
  with_tool(() => {
    expect run_command("out/. --size 2x2 --stages 0").exit_code == 0
    check_concurrent("out --size 3x3 --stages 1", "out/. --size 4x2 --stages 2")
  })
}

test "--help shows that a start may have a color" with scenarios {
  with_tool(() => {
    expect run_command("--help").stdout.contains("--start X,Y[=COLOR]")
  })
}
