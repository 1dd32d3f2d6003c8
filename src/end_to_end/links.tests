// Links and other clutter in the pictures' folder.
import server/scenarios { read_file, run_command, write_file }
import ../main { with_tool }
import ./helpers {
  look_at, make_folder, make_hard_link, make_link, names_in, on_disk, saved_colors, set_permissions,
}

// What an artist might have in and around her folder. A run with one stage saves the first three.
table Place     | path: Str {
  print         | "out/bloom.ppm"
  stage         | "out/stage-1-of-1.ppm"
  map           | "out/compromises.ppm"
  earlier_stage | "out/stage-2-of-8.ppm"
  beside        | "out/mine.ppm"
  below         | "out/kept/best.ppm"
  outside       | "outside.ppm"
}

// A detour is a symbolic link that's written by way of the folder above, as in ../out/mine.ppm.
type Thing = file | protected_file | subfolder | link(Place) | detour(Place) | hard_link(Place)
type Clutter = Map<Place, Thing>

// The path of `to` from the folder that holds `at`, by way of `top` if that holds them both.
fn relative_path(at: Place, to: Place, top: Str) -> Text {
  common = if at.path.starts_with(top) and to.path.starts_with(top) { top } else { "" }
  "../".repeat(at.path.trim_prefix(common).count("/")) + to.path.trim_prefix(common)
}

fn set_up(clutter: Clutter) {
  make_folder("out/kept")
  for place, thing in clutter {
    match thing {
      :subfolder => make_folder(place.path)
      :link(target) => make_link(place.path, relative_path(place, target, "out/"))
      :detour(target) => make_link(place.path, relative_path(place, target, ""))
      :hard_link(twin) if clutter.get(twin) == :file and look_at(twin.path) != :nothing =>
        make_hard_link(place.path, twin.path)
      :file | :protected_file | :hard_link(_) => write_file(place.path, place.name)
    }

    if thing == :protected_file { set_permissions(place.path, 0o444) }
  }

  on_disk(here => here.sync_tree())
}

type End = replaceable | subfolder | off_limits

// Where the links from `first` end. Only a stage's have to stay in the folder all the way.
fn follow(clutter: Clutter, first: Place) -> End {
  var place = first
  for _ in Place.all {
    // A name with nothing at it does as well as a file.
    match clutter.get(place) else Thing.file {
      :detour(_) | :link(:outside) if first is :stage | :earlier_stage => return :off_limits
      :link(target) | :detour(target) => place = target
      _ if place == :outside => return :off_limits
      :file | :hard_link(_) => return :replaceable
      :protected_file => return :off_limits
      :subfolder => return :subfolder
    }
  }

  :off_limits  // They go round in a loop.
}

fn check_run_among(clutter: Clutter) {
  saved = [Place.print, :stage, :map]
  can_save = saved.all(place => follow(clutter, place) == :replaceable)
    and follow(clutter, :earlier_stage) != :off_limits

  set_up(clutter)
  var expected = Map.of(Place.all, place => (place, look_at(place.path)))
  if can_save {
    expect run_command("new/out --size 2x2 --stages 1").exit_code == 0
    for place in saved { expected[place] = look_at("new/{place.path}") }
    if follow(clutter, :earlier_stage) == :replaceable { expected[:earlier_stage] = :nothing }
  }

  expect run_command("out --size 2x2 --stages 1").exit_code == if can_save { 0 } else { 3 }
  for place, found in expected { expect look_at(place.path) == found }
}

test "a print takes the place of a link, and the kept print that it led to stays" with scenarios {
  target = each("kept/best.ppm", "stage-2-of-3.ppm", "stage-2-of-8.ppm", "compromises.ppm", "gone")
  with_tool(() => {
    write_file("out/kept/best.ppm", "mine")
    make_link("out/bloom.ppm", target)
    expect run_command("out --size 16x16 --seed 7") == run_command("new --size 16x16 --seed 7")
    expect read_file("out/kept/best.ppm") == "mine"
    expect saved_colors("out/bloom.ppm", 16, 16) == saved_colors("new/bloom.ppm", 16, 16)
    expect names_in("out").filter(name => name != "kept") == names_in("new")
  })
}

test "whatever is in the folder, a run saves its own pictures and changes nothing else" (
  clutter: Clutter,
) with scenarios {
  with_tool(() => check_run_among(clutter))
}

test "whatever a picture's name links to, a run changes nothing but its own pictures"
    with scenarios {
  (picture, target) = (each(Place.print, :stage, :map, :earlier_stage), each(Place.all))
  thing: Thing? = each(none, :file, :protected_file, :subfolder, :link(:below), :link(picture))
  var clutter = Map<Place, Thing>()
  if thing is some(there) { clutter[target] = there }
  clutter[picture] = each(Thing.link(target), :detour(target))
  with_tool(() => check_run_among(clutter))
}

test "whatever stops a run, bloom.ppm is still the link or else the whole print" with scenarios {
  with_tool(() => {
    set_up(Map.of_pairs([(Place.below, Thing.file), (Place.print, Thing.link(:below))]))
    (link, kept) = (look_at("out/bloom.ppm"), look_at("out/kept/best.ppm"))
    expect run_command("undisturbed --size 4x2 --stages 0").exit_code == 0

    result = simulate(() => run_command("out --size 4x2 --stages 0"))
    left = look_at("out/bloom.ppm")
    expect left == look_at("undisturbed/bloom.ppm") or (left == link and result.exit_code != 0)
    expect look_at("out/kept/best.ppm") == kept
  })
}
