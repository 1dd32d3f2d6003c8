// A run never replaces or removes its own stencil.
import server/scenarios { check_concurrent, read_file, run_command, write_file }
import ../main { with_tool }
import ./helpers { in_the_way, names_in, one_dark_pixel, painted, pictures_in }

test "a stencil that the run would replace or remove is refused, however it's written"
    with scenarios {
  name = each("bloom.ppm", "compromises.ppm", "stage-1-of-3.ppm", "stage-2-of-8.ppm")
  with_tool(() => {
    expect run_command("out/kept --size 1x1").exit_code == 0
    write_file("out/{name}", one_dark_pixel)
    for folder in ["out", "./out/", "out/kept/.."] {
      for way in ["out", "./out", "out/.", "out/", "out/kept/.."] {
        expect run_command("{folder} --stencil {way}/{name}") == in_the_way("{way}/{name}")
      }
    }

    expect read_file("out/{name}") == one_dark_pixel and names_in("out").size == 2
  })
}

test "a stencil that's out of the way is used and left as it was, even in the folder"
    with scenarios {
  path = each("out/mine.ppm", "out/stage-9-of-8.ppm", "out/kept/stage-1-of-3.ppm", "bloom.ppm")
  with_tool(() => {
    for folder in ["out", "out/kept"] { expect run_command("{folder} --size 2x2").exit_code == 0 }
    write_file(path, one_dark_pixel)
    expect run_command("out --stencil {path}").exit_code == 0
    expect painted(1, 1) == "#" and read_file(path) == one_dark_pixel
  })
}

test "a failing disk can't make a run overlook that its stencil is in the way" with scenarios {
  name = each("bloom.ppm", "stage-2-of-8.ppm")
  with_tool(() => {
    expect run_command("out --size 2x2").exit_code == 0
    write_file("out/{name}", one_dark_pixel)
    earlier = pictures_in("out")
    expect simulate(() => run_command("out --stencil out/{name}")).exit_code != 0
    expect pictures_in("out") == earlier
  })
}

test "a run can't overlook that its stencil is in the way while another saves over it"
    with scenarios {
  with_tool(() => {
    expect run_command("out --size 2x2 --stages 0").exit_code == 0
    check_concurrent("out --size 3x3 --stages 0", "out --stencil out/bloom.ppm")
  })
}
