// Growing in a stencil, and refusing one that can't be used.
import server/scenarios { CommandResult, run_command, write_file }
import ../main { with_tool }
import ./helpers {
  make_link, names_in, one_dark_pixel, painted, pictures_in, refused, saved_colors, set_permissions,
}

fn nothing_open(stencil_path: Str) -> CommandResult {
  refused([
    "the stencil \"{stencil_path}\", the shape and the walls leave no pixel open",
    "a stencil is open where it's dark, or with --invert where it's light",
  ])
}

test "the bloom grows where the stencil is dark, or light if it's inverted" with scenarios {
  with_tool(() => {
    write_file(
      "tones.ppm",
      "P3\n5\n1\n1000\n1000 0 0 500 500 499 1000 0 1000 500 500 500 0 1000 0\n",
    )
    expect run_command("out --stencil tones.ppm").exit_code == 0
    expect painted(5, 1) == "###.."

    expect run_command("out --stencil tones.ppm --invert").stdout.lines() == [
      "Placed 2 of the 8 colors of a 2x2x2 cube.",
      "The worst compromises, ringed in compromises.ppm:",
      "  #ff00ff at 4,0 was 255.0 from its neighbors' average",
    ]

    expect painted(5, 1) == "...##"
    for name in ["stage-1-of-3", "compromises"] { _ = saved_colors("out/{name}.ppm", 5, 1) }
  })
}

test "a gray of exactly half the maximum is closed, so it can't be a start" with scenarios {
  with_tool(() => {
    write_file("gray.pgm", "P5\n5 3\n126\n!>?~!!~~~!!!>?>")
    expect run_command("out --stencil gray.pgm --auto-start").stdout.lines() == [
      "Placed 9 of the 27 colors of a 3x3x3 cube.",
      "Added 2 starting points: 1,0 4,1",
      "The worst compromises, ringed in compromises.ppm:",
      "  #ff007f at 4,2 was 382.3 from its neighbors' average",
      "  #7f007f at 4,0 was 311.9 from its neighbors' average",
      "  #ff00ff at 0,2 was 262.9 from its neighbors' average",
      "  #007fff at 0,1 was 201.4 from its neighbors' average",
      "  #007f7f at 0,0 was 179.6 from its neighbors' average",
    ]

    expect run_command("out --stencil gray.pgm --auto-start --start 2,0")
      == refused(["the starting point 2,0 is on a wall or outside the shape"])
  })
}

test "a stencil stretches to the canvas, where the shape and walls still close pixels"
    with scenarios {
  with_tool(() => {
    write_file("l.pbm", "P1 2 2  10 11")
    expect run_command("out --stencil l.pbm --size 5x3").exit_code == 0
    expect painted(5, 3) == "##... ##### #####"

    options = "--size 5x5 --shape diamond --wall 0,4:4,4 --wall-width 1 --start 4,2"
    expect run_command("out --stencil l.pbm {options}").exit_code == 0
    expect painted(5, 5) == "..... .#... ##### .###. ....."

    // The default size counts too, once it's typed.
    expect run_command("out --stencil l.pbm --size 512x512 --start 256,255")
      == refused(["the starting point 256,255 is on a wall or outside the shape"])
  })
}

test "a stencil of a stock shape gives that shape's pictures" with scenarios {
  (shape, rows) =
    each(("rectangle", "111 111 111"), ("ring", "111 101 111"), ("diamond", "010 111 010"))
  with_tool(() => {
    write_file("shape.pbm", "P1 3 3 {rows}")
    expect run_command("a --stencil shape.pbm") == run_command("b --size 3x3 --shape {shape}")
    expect pictures_in("a") == pictures_in("b")
  })
}

test "what a stencil closes counts as outside the shape in a refusal" with scenarios {
  with_tool(() => {
    write_file("corners.pbm", "P1 2 2  10 01")
    expect run_command("out --stencil corners.pbm").stderr.contains("a walled-off area of 1 pixel")
  })
}

test "a stencil is named when no pixel is open" with scenarios {
  with_tool(() => {
    write_file("pale.pgm", "P2 2 1 255 200 255\n")
    expect run_command("out --stencil pale.pgm") == nothing_open("pale.pgm")

    write_file("blank.pbm", "P1 2 1  00")
    expect run_command("out --stencil blank.pbm") == nothing_open("blank.pbm")

    write_file("dot.pbm", "P1\n2 1\n10\n")
    expect run_command("out --stencil dot.pbm --wall 0,0:0,1 --wall-width 1 --auto-start")
      == nothing_open("dot.pbm")
    expect run_command("out --size 2x1 --wall 0,0:1,0")
      == refused(["the shape and walls leave no pixel open"])
  })
}

test "a stencil is blamed exactly if no pixel is open, whatever the walls, shape and starts"
    with scenarios {
  (pixels, is_inverted) = (each("00", "01", "10", "11"), each(false, true))

  // Each closes the stencil's columns that come before this one.
  (cover, first_column) = each(
    ("", 0),
    ("--wall 0,0:0,1 --wall-width 1", 1),
    ("--wall 0,0:1,0", 2),
    ("--size 1x1 --shape ring", 2),
  )
  is_any_open = pixels[first_column..].contains(if is_inverted { "0" } else { "1" })
  command = "out --stencil s.pbm {cover} {if is_inverted { "--invert" } else { "" }}"
  with_tool(() => {
    write_file("s.pbm", "P1 2 1 {pixels}")
    for starts in [
      "",
      "--auto-start",
      "--start 0,0",
      "--start 5,5=blue",
      "--start 1,0 --auto-start",
    ] {
      expect (run_command("{command} {starts}") == nothing_open("s.pbm")) == not is_any_open
    }

    expect names_in(".").has("out") == is_any_open
  })
}

test "a bad stencil is named with what's wrong, and nothing is touched" with scenarios {
  (contents, complaint) = each(
    ("<svg/>", "isn't a PBM, PGM or PPM picture"),
    ("P1 1 1 x", "isn't a PBM, PGM or PPM picture: it has something else where a number belongs"),
    ("P5\n4 2\n255\nAAAAA", "is cut short"),
    ("P1 0 0\n", "has no pixels"),
    ("P4 8193 8192\n", "has more than 67,108,864 pixels"),
    ("P2 1 1 0 0", "has a maximum value that isn't from 1 to 65535"),
    ("P2 3 1 9  10 0 0", "has a value above its maximum of 9"),
  )
  with_tool(() => {
    write_file("short.pgm", contents)
    expect run_command("out --size 2x2").exit_code == 0
    earlier = pictures_in("out")
    for words in ["out", "new --size 1x1"] {
      expect run_command("{words} --stencil short.pgm")
        == refused(["the stencil \"short.pgm\" {complaint}"])
    }

    expect pictures_in("out") == earlier and not names_in(".").has("new")
  })
}

test "a stencil that can't be read exits with 1" with scenarios {
  with_tool(() => {
    expect run_command("out --stencil gone.pbm")
      == refused(["the stencil \"gone.pbm\" can't be read: no such file or folder"])
    expect run_command("folder --size 1x1").exit_code == 0
    expect run_command("out --stencil folder")
      == refused(["the stencil \"folder\" can't be read: it's a folder"])
    expect not names_in(".").has("out")
  })
}

test "whatever denies access to a stencil, the message ends with advice" with scenarios {
  (locked, path) = (each("art", "art/s.pbm"), each("art/s.pbm", "linked/s.pbm", "s.pbm"))
  with_tool(() => {
    write_file("art/s.pbm", one_dark_pixel)
    make_link("linked", "art")
    make_link("s.pbm", "art/s.pbm")
    set_permissions(locked, 0)
    for folder in ["out", "."] {
      expect run_command("{folder} --stencil {path}") == refused([
        "the stencil \"{path}\" can't be read: access is denied",
        "if a symbolic link leads to the stencil, name it by its real path",
      ])
    }
  })
}
