// The print, its stages and the map of compromises.
import codec
import sha256
import server/scenarios { read_file_bytes, run_command }
import ../color { rgb }
import ../grid { Point }
import ../main { with_tool }
import ./helpers { saved_colors }

test "a print holds the whole cube" with scenarios {
  with_tool(() => {
    result = run_command("out --size 8x8")
    expect result.exit_code == 0
    expect result.stdout.starts_with("Placed all 64 colors of a 4x4x4 cube.\n")
    colors = saved_colors("out/bloom.ppm", 8, 8)
    for n in 0..64 {
      expect colors.has(rgb(u8(n / 16 * 85), u8(n / 4 % 4 * 85), u8(n % 4 * 85)))
    }
  })
}

test "the caption says an 8x8x8 cube, and an 11x11x11 one" with scenarios {
  with_tool(() => {
    expect run_command("out --size 32x16 --paper #010203").stdout.lines() == [
      "Placed all 512 colors of an 8x8x8 cube.",
      "The worst compromises, ringed in compromises.ppm:",
      "  #ff0024 at 8,8 was 259.4 from its neighbors' average",
      "  #ff2448 at 6,10 was 253.3 from its neighbors' average",
      "  #da0024 at 7,9 was 236.0 from its neighbors' average",
      "  #b60024 at 5,11 was 234.9 from its neighbors' average",
      "  #6d00ff at 17,11 was 220.0 from its neighbors' average",
    ]

    expect run_command("out --size 32x32 --paper #010203").stdout.lines() == [
      "Placed 1,024 of the 1,331 colors of an 11x11x11 cube.",
      "The worst compromises, ringed in compromises.ppm:",
      "  #ff0019 at 13,31 was 345.5 from its neighbors' average",
      "  #e50019 at 12,29 was 300.4 from its neighbors' average",
      "  #ff1933 at 0,28 was 297.3 from its neighbors' average",
      "  #ff0033 at 5,7 was 265.6 from its neighbors' average",
      "  #e50033 at 6,0 was 257.6 from its neighbors' average",
    ]
  })
}

test "the paper shows on walls, and nowhere else" with scenarios {
  with_tool(() => {
    result = run_command(
      "out --size 9x8 --wall 4,0:4,7 --wall-width 1 --start 0,0 --start 8,7 --paper white"
    )
    expect result.stdout.starts_with("Placed 64 of the 125 colors of a 5x5x5 cube.\n")
    colors = saved_colors("out/bloom.ppm", 9, 8)
    for n, color in colors { expect (color == rgb(255, 255, 255)) == (n % 9 == 4) }
    expect Set.of(colors).size == 65
  })
}

// Each canvas would take a whole cube, the paper's color included, if that weren't kept out.
test "the paper's color is kept out of a shape that has no walls" with scenarios {
  (shape, width, height, open) = each(("oval", 4, 3, 8), ("ring", 3, 3, 8), ("diamond", 4, 3, 8))
  with_tool(() => {
    expect run_command("out --size {width}x{height} --shape {shape} --paper white").exit_code == 0
    colors = saved_colors("out/bloom.ppm", width, height)
    expect colors.count(color => color == rgb(255, 255, 255)) == width * height - open
    expect Set.of(colors).size == open + 1
  })
}

test "the first color dealt goes to the starting point" with scenarios {
  with_tool(() => {
    expect run_command("out --size 4x2 --start 3,1 --order light").exit_code == 0
    expect saved_colors("out/bloom.ppm", 4, 2)[7] == rgb(255, 255, 255)
    expect run_command("out --size 4x2 --start 1,0 --first-hue 120").exit_code == 0
    expect saved_colors("out/bloom.ppm", 4, 2)[1] == rgb(0, 255, 0)
  })
}

test "a ring grows from the hue and the seed that are asked for" with scenarios {
  with_tool(() => {
    command = "out --size 11x9 --shape ring --first-hue 200 --seed 7"
    expect run_command(command).stdout.lines() == [
      "Placed 68 of the 125 colors of a 5x5x5 cube.",
      "The worst compromises, ringed in compromises.ppm:",
      "  #00bfbf at 8,7 was 251.0 from its neighbors' average",
      "  #00ffff at 2,2 was 196.5 from its neighbors' average",
      "  #7fffbf at 1,4 was 189.0 from its neighbors' average",
      "  #00ffbf at 2,3 was 181.5 from its neighbors' average",
      "  #00ff7f at 6,0 was 160.2 from its neighbors' average",
    ]
  })
}

test "--first-hue makes no difference to a shuffled print" with scenarios {
  with_tool(() => {
    command =
      "out --size 10x12 --shape diamond --order shuffle --first-hue 90 --seed 12 --paper ivory"
    expect run_command(command).stdout.lines() == [
      "Placed 60 of the 64 colors of a 4x4x4 cube.",
      "The worst compromises, ringed in compromises.ppm:",
      "  #00aaaa at 6,7 was 281.9 from its neighbors' average",
      "  #00ffff at 4,2 was 241.2 from its neighbors' average",
      "  #550055 at 3,4 was 213.8 from its neighbors' average",
      "  #0000ff at 1,4 was 208.2 from its neighbors' average",
      "  #000000 at 8,5 was 193.1 from its neighbors' average",
    ]

    expect run_command(command.replace(" --first-hue 90", "")) == run_command(command)
  })
}

test "the last --wall-width counts, even for a wall that comes before it" with scenarios {
  with_tool(() => {
    command = "out --size 12x10 --wall-width 5 --wall 3,-2:7,4:4,7 --wall-width 2 --start 0,0"
    expect run_command(command).stdout.lines() == [
      "Placed 98 of the 125 colors of a 5x5x5 cube.",
      "The worst compromises, ringed in compromises.ppm:",
      "  #ff003f at 9,7 was 272.9 from its neighbors' average",
      "  #ff007f at 10,4 was 213.9 from its neighbors' average",
      "  #ff3f7f at 8,7 was 197.7 from its neighbors' average",
      "  #3f0000 at 0,1 was 185.6 from its neighbors' average",
      "  #ffffff at 2,1 was 181.0 from its neighbors' average",
    ]
  })
}

test "the same command gives the same print, and another seed another" with scenarios {
  with_tool(() => {
    for words in ["a --seed 5", "b --seed 5", "c --seed 6"] {
      expect run_command("{words} --size 12x9 --shape oval --order shuffle").exit_code == 0
    }

    expect saved_colors("a/bloom.ppm", 12, 9) == saved_colors("b/bloom.ppm", 12, 9)
    expect saved_colors("a/bloom.ppm", 12, 9) != saved_colors("c/bloom.ppm", 12, 9)
  })
}

// An artist may keep a command in place of its print. If this fails, her prints have changed, so
// mend the code and leave the digests alone.
test "a kept command still gives the print that it always has" with scenarios {
  (digest, options) = each(
    ("53a98060845ccda2", "--size 16x12"),
    ("e4ca86f9bef1611f", "--size 16x12 --order shuffle --seed 5"),
    ("21f44e043393d92e", "--size 15x15 --shape oval --order light --paper white"),
    ("387a5cf114098c77", "--size 25x25 --shape ring --first-hue 200 --seed -3"),
    ("fe423e7269118fe1", "--size 14x17 --shape diamond --order dark"),
    (
      "4e01dc407411fb77",
      "--size 16x16 --wall 2,1:9,8:4,13 --wall-width 2 --start 15,0 --start 0,8",
    ),
  )
  with_tool(() => {
    expect run_command("out {options}").exit_code == 0
    print = read_file_bytes("out/bloom.ppm") else panic("the print wasn't saved")
    expect codec.hex(sha256.sha256(print)[..8]) == digest
  })
}

test "the stages are evenly spaced, and each is a part of the next" with scenarios {
  with_tool(() => {
    expect run_command("out --size 8x8 --paper #123456").exit_code == 0
    paper = rgb(0x12, 0x34, 0x56)
    names = ["stage-1-of-3", "stage-2-of-3", "stage-3-of-3", "bloom"]
    stages = names.map(name => saved_colors("out/{name}.ppm", 8, 8))
    expect stages.map(stage => stage.count(color => color != paper)) == [16, 32, 48, 64]
    for number in 0..3 {
      for at, color in stages[number] { expect color == paper or color == stages[number + 1][at] }
    }
  })
}

test "there may be no stages, or more than there are pixels" with scenarios {
  with_tool(() => {
    expect run_command("none --size 2x2 --stages 0").exit_code == 0
    expect read_file_bytes("none/stage-1-of-0.ppm") is none
    expect run_command("many --size 1x1 --stages 10 --paper teal").exit_code == 0
    expect saved_colors("many/stage-01-of-10.ppm", 1, 1) == [rgb(0, 128, 128)]
    expect saved_colors("many/stage-10-of-10.ppm", 1, 1) == [rgb(0, 128, 128)]
  })
}

// The corners of the cube fill a strip from the left: white, yellow, cyan, green, magenta, red,
// blue and black.
test "the worst compromises are listed and mapped" with scenarios {
  with_tool(() => {
    expect run_command("out --size 8x1 --start 0,0 --order light").stdout.lines() == [
      "Placed all 8 colors of a 2x2x2 cube.",
      "The worst compromises, ringed in compromises.ppm:",
      "  #ff00ff at 4,0 was 441.7 from its neighbors' average",
      "  #00ffff at 2,0 was 360.6 from its neighbors' average",
      "  #0000ff at 6,0 was 360.6 from its neighbors' average",
      "  #ffff00 at 1,0 was 255.0 from its neighbors' average",
      "  #00ff00 at 3,0 was 255.0 from its neighbors' average",
    ]

    expect saved_colors("out/compromises.ppm", 8, 1).find(rgb(255, 255, 255)) == 4
  })
}

test "each listed compromise has its color in the print, and its ring on the map" with scenarios {
  with_tool(() => {
    lines = run_command("out --size 20x13 --order shuffle").stdout.lines()
    print = saved_colors("out/bloom.ppm", 20, 13)
    map = saved_colors("out/compromises.ppm", 20, 13)
    var listed = List<Point>()
    for line in lines[2..] {
      words = line.words().list()
      at = Point.read(words[2]) else panic("the third word is a point")
      expect "{print[at.y * 20 + at.x]}" == words[0]
      listed.push(at)
    }

    expect listed.size == 5 and map[listed[0].y * 20 + listed[0].x] == rgb(255, 255, 255)
    for n, color in map {
      radii = listed.map(at => ((n % 20 - at.x).pow(2) + (n / 20 - at.y).pow(2)).isqrt())
      expect (color == rgb(0, 220, 255)) == (radii.has(2) and not radii.has(0))
    }
  })
}
