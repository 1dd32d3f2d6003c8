// Canvases that can't be filled, and what the artist is told about them.
import server/scenarios { read_file_bytes, run_command }
import ../canvas { Shape }
import ../grid { Point }
import ../main { with_tool }
import ./helpers { offer_of_auto_start, refused }

test "a canvas that can't be filled is refused, and nothing is saved" with scenarios {
  with_tool(() => {
    expect run_command("out --size 9x9 --wall 2,0:2,8 --wall 7,8:8,7 --wall-width 1") == refused([
      "a walled-off area of 18 pixels has no starting point, such as --start 0,0",
      "a walled-off area of 1 pixel has no starting point, such as --start 8,8",
      "any --start takes the place of the default one, so also give --start 4,4",
      offer_of_auto_start,
    ])

    expect run_command("out --size 1x1 --shape ring")
      == refused(["the shape and walls leave no pixel open"])
    expect run_command("out --size 2x2 --wall 0,0:1,1")
      == refused(["the shape and walls leave no pixel open"])
    expect run_command("out --size 9x9 --start -1,4")
      == refused(["the starting point -1,4 is off the canvas"])
    expect run_command("out --size 9x9 --shape ring --start 4,4")
      == refused(["the starting point 4,4 is on a wall or outside the shape"])
    expect run_command("out --size 9x9 --start 1,2 --start 1,2")
      == refused(["the starting point 1,2 is given twice"])
    expect read_file_bytes("out/bloom.ppm") is none
  })
}

test "with no stencil and no pixel open, a --start is what's refused" with scenarios {
  with_tool(() => {
    expect run_command("out --size 1x1 --shape ring --start 0,0")
      == refused(["the starting point 0,0 is on a wall or outside the shape"])
    expect run_command("out --size 1x1 --shape ring --start 5,5 --auto-start")
      == refused(["the starting point 5,5 is off the canvas"])
  })
}

test "a report of walled-off areas names the default start, if it was used" with scenarios {
  with_tool(() => {
    expect run_command("out --wall 100,0:100,511") == refused([
      "a walled-off area of 50,688 pixels has no starting point, such as --start 0,0",
      "any --start takes the place of the default one, so also give --start 256,256",
      offer_of_auto_start,
    ])

    // This wall covers the middle pixel.
    command = "out --size 9x3 --paper #010203 --wall 4,0:4,2 --wall-width 1"
    right_side = "a walled-off area of 12 pixels has no starting point, such as --start 5,0"
    expect run_command(command) == refused([
      right_side,
      "any --start takes the place of the default one, so also give --start 3,1",
      offer_of_auto_start,
    ])

    expect run_command("{command} --start 3,1") == refused([right_side, offer_of_auto_start])

    expect run_command("{command} --start 5,0 --start 3,1").stdout.lines() == [
      "Placed 24 of the 27 colors of a 3x3x3 cube.",
      "The worst compromises, ringed in compromises.ppm:",
      "  #7f00ff at 6,0 was 240.4 from its neighbors' average",
      "  #ff7fff at 1,1 was 232.4 from its neighbors' average",
      "  #ff00ff at 3,2 was 228.4 from its neighbors' average",
      "  #00ff00 at 1,0 was 220.4 from its neighbors' average",
      "  #0000ff at 8,0 was 201.4 from its neighbors' average",
    ]
  })
}

test "adding every --start that a report names is enough" with scenarios {
  shape = each(Shape.all)
  walls = each(
    "--wall 2,0:2,8",
    "--wall 4,0:4,8 --wall 0,4:8,4",
    "--wall 0,3:8,5 --wall 0,5:8,2 --wall 7,0:7,8",
  )
  starts = each("", "--start 5,1", "--start 5,1 --start 3,1")
  with_tool(() => {
    var command = "out --size 9x9 --shape {shape.name} --wall-width 1 {walls} {starts}"
    refusal = run_command(command)
    expect refusal.exit_code == 1 and refusal.stderr.contains("walled-off")

    words = refusal.stderr.words().list()
    for n, word in words {
      if word == "--start" and Point.read(words[n + 1]) is some(at) { command.add(" --start {at}") }
    }

    result = run_command(command)
    expect result.stderr == "" and result.exit_code == 0
    expect refusal.stderr.contains("default") == starts.is_empty()
  })
}

// Rooms are one pixel wide, with a wall between each and the next.
test "every wall and starting point counts, and every area without one is named" with scenarios {
  started = each(1..=9)
  var command = "out --size 17x2 --wall-width 1 --stages 0", complaints = List<Text>()
  for room in 0..9 {
    if room > 0 { command.add(" --wall {2 * room - 1},0:{2 * room - 1},1") }
    start = "--start {2 * room},0"
    if room < started {
      command.add(" {start}")
    } else {
      complaints.push("a walled-off area of 2 pixels has no starting point, such as {start}")
    }
  }

  if started < 9 { complaints.push(offer_of_auto_start) }
  with_tool(() => {
    result = run_command(command)
    expect result.stderr == refused(complaints).stderr and result.exit_code == Int(started < 9)
  })
}
