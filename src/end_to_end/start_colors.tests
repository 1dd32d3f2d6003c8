// Starting points that name a color.
import server/scenarios { CommandResult, run_command, write_file }
import ../color { rgb }
import ../grid { Point }
import ../main { with_tool }
import ./helpers { names_in, painted, refused, saved_colors, word_oi }

// Returns the lines that a run printed, once the print and its stages are found to have each
// `Started` line's color at its point.
fn checked_lines(result: CommandResult, width: Int, height: Int) -> List<Text> {
  expect result.exit_code == 0 and result.stderr == ""
  lines = result.stdout.lines().map(line => "{line}")
  for name in ["stage-1-of-3", "stage-2-of-3", "stage-3-of-3", "bloom"] {
    picture = saved_colors("out/{name}.ppm", width, height)
    for line in lines {
      ["Started", place, "with", color] = line.words().list() else continue
      at = Point.read(place) else panic("the second word is a point")
      expect "{picture[at.y * width + at.x]}" == color
    }
  }

  lines
}

test "a start gets the dealt color that's nearest the one it names" with scenarios {
  with_tool(() => {
    expect checked_lines(run_command("out --size 8x8 --start 4,4=blue"), 8, 8) == [
      "Placed all 64 colors of a 4x4x4 cube.",
      "Started 4,4 with #0000ff",
      "The worst compromises, ringed in compromises.ppm:",
      "  #ff0055 at 6,6 was 301.3 from its neighbors' average",
      "  #aaffff at 5,4 was 256.7 from its neighbors' average",
      "  #aa5555 at 3,3 was 255.0 from its neighbors' average",
      "  #aa0055 at 7,3 was 217.7 from its neighbors' average",
      "  #000000 at 3,4 was 194.9 from its neighbors' average",
    ]

    expect checked_lines(
      run_command("out --size 8x8 --start 7,7=teal --start 0,0 --start 7,0=#ffd700"),
      8,
      8,
    )
      == [
        "Placed all 64 colors of a 4x4x4 cube.",
        "Started 7,7 with #00aaaa",
        "Started 7,0 with #ffff00",
        "The worst compromises, ringed in compromises.ppm:",
        "  #0000ff at 6,0 was 285.5 from its neighbors' average",
        "  #ff0055 at 5,4 was 248.0 from its neighbors' average",
        "  #000000 at 6,7 was 240.4 from its neighbors' average",
        "  #0055ff at 7,3 was 215.5 from its neighbors' average",
        "  #0000aa at 6,2 was 215.5 from its neighbors' average",
      ]

    expect checked_lines(run_command("out --size 6x5 --seed 1 --start 0,0=orange"), 6, 5) == [
      "Placed 30 of the 64 colors of a 4x4x4 cube.",
      "Started 0,0 with #ffaa55",
      "The worst compromises, ringed in compromises.ppm:",
      "  #ff00ff at 1,4 was 217.3 from its neighbors' average",
      "  #5500ff at 4,3 was 180.6 from its neighbors' average",
      "  #550055 at 4,2 was 169.4 from its neighbors' average",
      "  #000055 at 3,0 was 163.5 from its neighbors' average",
      "  #ff55aa at 2,2 was 159.2 from its neighbors' average",
    ]
  })
}

test "a Started line follows the Added line" with scenarios {
  with_tool(() => {
    write_file("oi.pbm", word_oi)
    expect checked_lines(run_command("out --stencil oi.pbm --start 4,3=lime --auto-start"), 5, 5)
      == [
        "Placed 16 of the 27 colors of a 3x3x3 cube.",
        "Added 2 starting points: 0,2 4,0",
        "Started 4,3 with #00ff00",
        "The worst compromises, ringed in compromises.ppm:",
        "  #ff007f at 4,2 was 382.3 from its neighbors' average",
        "  #0000ff at 2,2 was 284.9 from its neighbors' average",
        "  #00ffff at 1,0 was 229.9 from its neighbors' average",
        "  #007f7f at 4,4 was 180.3 from its neighbors' average",
        "  #7f7fff at 2,3 was 179.6 from its neighbors' average",
      ]
  })
}

test "of two colors that are as near, a start gets the one that's dealt earlier" with scenarios {
  with_tool(() => {
    expect checked_lines(run_command("out --size 9x3 --order light --start 4,1=#00bf00"), 9, 3) == [
      "Placed all 27 colors of a 3x3x3 cube.",
      "Started 4,1 with #00ff00",
      "The worst compromises, ringed in compromises.ppm:",
      "  #ffffff at 5,1 was 360.6 from its neighbors' average",
      "  #000000 at 3,1 was 243.4 from its neighbors' average",
      "  #7f00ff at 1,1 was 240.4 from its neighbors' average",
      "  #00ffff at 3,2 was 201.4 from its neighbors' average",
      "  #ff7f00 at 7,1 was 191.0 from its neighbors' average",
    ]

    expect checked_lines(run_command("out --size 9x3 --order dark --start 4,1=#00bf00"), 9, 3) == [
      "Placed all 27 colors of a 3x3x3 cube.",
      "Started 4,1 with #007f00",
      "The worst compromises, ringed in compromises.ppm:",
      "  #7fff00 at 2,2 was 285.5 from its neighbors' average",
      "  #00ff00 at 6,2 was 256.6 from its neighbors' average",
      "  #00ffff at 8,0 was 229.3 from its neighbors' average",
      "  #ff0000 at 4,0 was 217.1 from its neighbors' average",
      "  #ffff00 at 1,1 was 200.6 from its neighbors' average",
    ]
  })
}

test "an earlier start may take the very color that a later one names" with scenarios {
  with_tool(() => {
    result = run_command("out --size 8x8 --start 0,0=#0000f0 --start 7,7=blue")
    expect checked_lines(result, 8, 8) == [
      "Placed all 64 colors of a 4x4x4 cube.",
      "Started 0,0 with #0000ff",
      "Started 7,7 with #0055ff",
      "The worst compromises, ringed in compromises.ppm:",
      "  #ff0055 at 0,4 was 301.7 from its neighbors' average",
      "  #aa0055 at 0,3 was 272.5 from its neighbors' average",
      "  #000000 at 5,7 was 248.3 from its neighbors' average",
      "  #aa5555 at 6,7 was 240.4 from its neighbors' average",
      "  #ff00ff at 4,4 was 226.3 from its neighbors' average",
    ]
  })
}

test "starts that name one color get different ones, and the print keeps its colors"
    with scenarios {
  with_tool(() => {
    lines = checked_lines(
      run_command("out --size 8x8 --order dark --start 7,7=blue --start 0,0=#00f"),
      8,
      8,
    )
    expect lines[1..3] == ["Started 7,7 with #0000ff", "Started 0,0 with #0000aa"]
    expect run_command("plain --size 8x8 --order dark").exit_code == 0
    expect Set.of(saved_colors("out/bloom.ppm", 8, 8))
      == Set.of(saved_colors("plain/bloom.ppm", 8, 8))
  })
}

test "a start can't have the color of paper that shows" with scenarios {
  with_tool(() => {
    lines =
      checked_lines(run_command("out --size 4x3 --shape oval --order dark --start 1,1=black"), 4, 3)
    expect lines[1].starts_with("Started 1,1 with #")
    expect painted(4, 3) == ".##. #### .##."
  })
}

test "a start is no compromise, however far it is from the color that it names" with scenarios {
  with_tool(() => {
    expect run_command("out --size 1x1 --start 0,0=cyan").stdout.lines()
      == ["Placed 1 of the 8 colors of a 2x2x2 cube.", "Started 0,0 with #ff0000"]
  })
}

test "a start takes just the colors that --paper does" with scenarios {
  bad_color = CommandResult {
    exit_code: 2,
    stderr: "bloom: --start: the = needs an opaque color after it, like ivory or #fffff0 (see --help)\n",
  }

  with_tool(() => {
    for name in ["blurple", "", "transparent", "#0000ff80", "=blue", "blue=gold"] {
      expect run_command("out --size 8x8 --paper={name}").exit_code == 2
      expect run_command("out --size 8x8 --start 4,4={name}") == bad_color
      expect run_command("out --size 8x8 --start 0,0=red --start 9,9={name}") == bad_color
    }

    expect not names_in(".").has("out")
    for name in ["BLUE", "#00f", "#0000ffff", "rgb(0,0,255)", "hsl(240,100%,50%)"] {
      lines = checked_lines(run_command("out --size 4x2 --paper={name} --start=1,1={name}"), 4, 2)
      expect lines[1] == "Started 1,1 with #0000ff"
    }
  })
}

test "a start's point is checked whatever its color" with scenarios {
  with_tool(() => {
    for again in ["4,4=gold", "4,4=blue", "4,4"] {
      expect run_command("out --size 8x8 --start 4,4=blue --start {again}")
        == refused(["the starting point 4,4 is given twice"])
    }

    expect run_command("out --size 1x1 --start 0,0=blue --start -1,0=red")
      == refused(["the starting point -1,0 is off the canvas"])
    expect run_command("out --size 9x9 --shape ring --start 4,4=blue")
      == refused(["the starting point 4,4 is on a wall or outside the shape"])
    for start in ["4", "4=blue", "=blue", "4=blurple"] {
      expect run_command("out --start {start}") == CommandResult {
        exit_code: 2,
        stderr: "bloom: --start must be a point, like 20,300 (see --help)\n",
      }
    }
  })
}
