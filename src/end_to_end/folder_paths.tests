// A folder acts the same however its path ends.
import server/scenarios {
  CommandResult, check_concurrent, read_file_bytes, run_command, write_file,
}
import ../main { with_tool }
import ./helpers { in_the_way, one_dark_pixel, pictures_in }

const one_pixel = CommandResult { stdout: "Placed 1 of the 8 colors of a 2x2x2 cube.\n" }

// What can follow a folder's path and still name that folder.
table Tail | text: Str {
  slash    | "/"
  dot      | "/."
}

type Tails = List<Tail> where it.size <= 5

test "a folder that ends in /. gets its pictures" with scenarios {
  with_tool(() => {
    write_file("out/notes.txt", "mine\n")
    expect run_command("out/. --size 4x4") == CommandResult {
      stdout: "Placed 16 of the 27 colors of a 3x3x3 cube.\n"
        + "The worst compromises, ringed in compromises.ppm:\n"
        + "  #ffffff at 1,2 was 441.7 from its neighbors' average\n"
        + "  #00ffff at 2,1 was 220.5 from its neighbors' average\n"
        + "  #00ff00 at 3,3 was 201.4 from its neighbors' average\n"
        + "  #0000ff at 2,0 was 196.3 from its neighbors' average\n"
        + "  #7f007f at 3,2 was 190.8 from its neighbors' average\n",
    }

    write_file("plain/notes.txt", "mine\n")
    expect run_command("plain --size 4x4").exit_code == 0
    expect pictures_in("out") == pictures_in("plain")
  })
}

test "a print that's saved in a folder that ends in /. can be read back as a stencil"
    with scenarios {
  with_tool(() => {
    expect run_command("out/. --size 4x4").exit_code == 0
    expect run_command("copy --stencil out/bloom.ppm --auto-start").stdout.lines() == [
      "Placed 9 of the 27 colors of a 3x3x3 cube.",
      "Added 1 starting point: 2,2",
      "The worst compromises, ringed in compromises.ppm:",
      "  #ff007f at 2,3 was 298.5 from its neighbors' average",
      "  #ff00ff at 0,1 was 191.0 from its neighbors' average",
      "  #7f007f at 3,0 was 190.7 from its neighbors' average",
      "  #00ff00 at 3,2 was 180.3 from its neighbors' average",
      "  #007f7f at 3,1 was 156.0 from its neighbors' average",
    ]
  })
}

test "a stencil is found to be in the way in a folder that ends in /." with scenarios {
  with_tool(() => {
    expect run_command("out/. --size 4x4").exit_code == 0
    write_file("out/stage-2-of-8.ppm", one_dark_pixel)
    expect run_command("out/. --stencil out/stage-2-of-8.ppm") == in_the_way("out/stage-2-of-8.ppm")
  })
}

test "a missing folder that ends in /./. is made, along with the one above it" with scenarios {
  with_tool(() => {
    expect run_command("new/deeper/./. --size 1x1") == one_pixel
    expect run_command("dot --size 1x1") == one_pixel
    expect pictures_in("new/deeper") == pictures_in("dot")
  })
}

test "the working folder gets its pictures when it's written as ./." with scenarios {
  with_tool(() => {
    write_file("dot.pbm", "P1\n2 1\n10\n")
    expect run_command("./. --stencil dot.pbm") == one_pixel
    expect run_command("dot --stencil dot.pbm") == one_pixel
    for name, picture in pictures_in("dot") { expect read_file_bytes(name) == picture }
  })
}

test "a folder is made, cleared and guarded alike, however its path ends" (tails: Tails)
    with scenarios {
  folder = "new/out" + tails.map(tail => tail.text).join("")
  with_tool(() => {
    for options in [
      "--size 3x3 --stages 2",
      "--stencil FOLDER/bloom.ppm",
      "--stencil FOLDER/stage-1-of-2.ppm",
      "--stencil FOLDER/compromises.ppm",
      "--size 4x2 --stages 1",
    ] {
      result = run_command("{folder} {options.replace("FOLDER", "new/out")}")
      plain = run_command("plain {options.replace("FOLDER", "plain")}")
      expect result == CommandResult { ..plain, stderr: plain.stderr.replace("plain", "new/out") }
      expect pictures_in("new/out") == pictures_in("plain")
    }
  })
}

test "a failure is reported the same for a folder that ends in /. as in /" with scenarios {
  (folder, tail) = (each("file", "file/below", "out"), each("/.", "/./."))
  with_tool(() => {
    write_file("out/stage-1-of-3.ppm/notes.txt", "mine")
    plain = run_command("{folder}/ --size 2x2")
    expect plain.exit_code == 3 and run_command("{folder}{tail} --size 2x2") == plain
  })
}

test "runs take turns in a folder, however its path ends" with scenarios {
  with_tool(() => {
    expect run_command("out/. --size 2x2 --stages 0").exit_code == 0
    check_concurrent("out --size 3x3 --stages 1", "out/. --size 4x2 --stages 2")
  })
}
