// The starting points that --auto-start adds.
import server/scenarios { run_command, write_file }
import ../main { with_tool }
import ./helpers { offer_of_auto_start, painted, pictures_in, refused, word_oi }

test "--auto-start starts every letter" with scenarios {
  with_tool(() => {
    write_file("oi.pbm", word_oi)
    refusal = run_command("out --stencil oi.pbm")
    expect refusal.exit_code == 1 and refusal.stdout == ""
    expect refusal.stderr.ends_with(refused([offer_of_auto_start]).stderr)

    expect run_command("out --stencil oi.pbm --auto-start").stdout.lines() == [
      "Placed 16 of the 27 colors of a 3x3x3 cube.",
      "Added 3 starting points: 0,2 4,0 4,3",
      "The worst compromises, ringed in compromises.ppm:",
      "  #007f7f at 0,1 was 312.7 from its neighbors' average",
      "  #ff007f at 2,0 was 292.4 from its neighbors' average",
      "  #00ff00 at 4,4 was 284.9 from its neighbors' average",
      "  #00ffff at 0,0 was 181.0 from its neighbors' average",
      "  #ff00ff at 2,3 was 143.1 from its neighbors' average",
    ]

    expect painted(5, 5) == "###.# #.#.. #.#.# #.#.# ###.#"
  })
}

test "added starts give the pictures that typing them after the artist's own would" with scenarios {
  with_tool(() => {
    write_file("oi.pbm", word_oi)
    options =
      "--stencil oi.pbm --size 12x10 --shape oval --wall 0,5:7,5 --wall-width 1 --start 10,6"
    expect run_command("out {options} --auto-start").stdout.lines() == [
      "Placed 43 of the 64 colors of a 4x4x4 cube.",
      "Added 4 starting points: 4,1 1,3 1,7 4,8",
      "The worst compromises, ringed in compromises.ppm:",
      "  #ff00ff at 3,8 was 195.6 from its neighbors' average",
      "  #550055 at 1,6 was 190.1 from its neighbors' average",
      "  #00aaaa at 4,0 was 188.1 from its neighbors' average",
      "  #aa00aa at 1,4 was 180.3 from its neighbors' average",
      "  #55ffff at 4,9 was 170.0 from its neighbors' average",
    ]

    typed = "{options} --start 4,1 --start 1,3 --start 1,7 --start 4,8"
    expect run_command("typed {typed}") == run_command("none-added {typed} --auto-start")
    for folder in ["typed", "none-added"] { expect pictures_in("./{folder}") == pictures_in("out") }
  })
}

test "--auto-start starts single pixels" with scenarios {
  (blank, even, odd) = ("255 255 255 255 ", "255 127 255 128 ", "255 128 255 127 ")
  rows = [blank, even, blank, odd].map(row => "{row.repeat(3).trim()}\n").join("")
  with_tool(() => {
    write_file("dots.pgm", "P2\n12\n8\n255\n{rows}{rows}")
    expect run_command("out --stencil dots.pgm --size 6x4 --auto-start").stdout.lines() == [
      "Placed 12 of the 27 colors of a 3x3x3 cube.",
      "Added 12 starting points: 0,0 2,0 4,0 1,1 3,1 5,1 0,2 2,2 4,2 1,3 and 2 more",
    ]
  })
}

test "--auto-start needs no stencil, and the artist's own starts are still checked" with scenarios {
  with_tool(() => {
    command = "out --size 9x3 --wall 4,0:4,2 --wall-width 1 --start 8,0 --auto-start"
    expect run_command(command).stdout.lines() == [
      "Placed 24 of the 27 colors of a 3x3x3 cube.",
      "Added 1 starting point: 2,1",
      "The worst compromises, ringed in compromises.ppm:",
      "  #ff00ff at 3,2 was 229.1 from its neighbors' average",
      "  #00ffff at 3,1 was 226.3 from its neighbors' average",
      "  #7f0000 at 1,2 was 220.5 from its neighbors' average",
      "  #00ff7f at 2,0 was 194.7 from its neighbors' average",
      "  #00ff00 at 0,1 was 180.3 from its neighbors' average",
    ]

    expect run_command("{command} --start 9,0")
      == refused(["the starting point 9,0 is off the canvas"])
    expect run_command("{command} --start 4,1")
      == refused(["the starting point 4,1 is on a wall or outside the shape"])
    expect run_command("{command} --start 8,0")
      == refused(["the starting point 8,0 is given twice"])
    expect run_command("out --size 1x1 --shape ring --auto-start")
      == refused(["the shape and walls leave no pixel open"])
  })
}
