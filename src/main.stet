// The command: reads the artist's choices, grows the bloom and saves the pictures.
import cli
import io
import ./artwork
import ./canvas { Canvas, Shape, Wall }
import ./color { Color, rgb }
import ./compromises
import ./deck { Dealing, Degrees, Order, TooFewColors }
import ./grid { Dimensions, Grid, Length, Point }
import ./pictures
import ./plan { Plan, Refusal }
import ./report

const compromises_listed = 5

// Grows a print in which no two pixels share a color, and saves it in FOLDER.
data Options {
  folder: cli.File,  // where to save the pictures
  size: Dimensions = Dimensions { width: 512, height: 512 },  // the canvas, in pixels
  shape: Shape = :rectangle,  // the part of the canvas to fill
  starts: List<Point>,  // a starting point, or the middle if there's none
  walls: List<Wall>,  // a wall through these points
  wall_width: Length = 3,  // how thick the walls are
  order: Order = :hue,  // how the colors are dealt
  first_hue: Degrees = 0,  // where --order hue begins: 0 is red, 120 green and 240 blue
  seed: Int = 1,  // another seed gives another print
  paper: Color = rgb(0, 0, 0),  // the color of walls, and around the shape
  stages: Size = 3,  // how many pictures of the unfinished bloom to save
}

Options is cli.Cli {
  folder as "FOLDER",
  size as "--size WxH",
  shape as "--shape",
  starts as "--start X,Y",
  walls as "--wall X,Y:X,Y",
  order as "--order",
  paper as "--paper COLOR"
}

fn run(options: Options) {
  var canvas = Canvas(options.size, options.shape)
  for wall in options.walls { canvas.add_wall(wall, options.wall_width) }
  plan = Plan(canvas, options.starts)

  reserved: Color? = if plan.canvas.does_paper_show() { options.paper } else { none }
  dealing = Dealing { order: options.order, first_hue: options.first_hue, seed: options.seed }
  dealt = deck.deal(plan.canvas.open_count(), reserved, dealing)

  // A large bloom takes a while, so a bad folder should be found first.
  folder = options.folder.path()
  io.make_folders(folder)

  art = artwork.make(plan, dealt, options.paper)
  save("{folder}/bloom.ppm", art.picture)
  for number in 1..=options.stages {
    save("{folder}/{stage_name(number, options.stages)}", art.stage(number, options.stages))
  }

  worst = compromises.worst(art.placements, compromises_listed)
  save("{folder}/compromises.ppm", compromises.map(options.size, art.placements, worst))

  Console.print(report.dealt(dealt))
  for line in report.worst(worst) { Console.print(line) }
}

// The names sort in order, and the count keeps them apart from an earlier run's with more stages.
fn stage_name(number: Int, count: Int) -> Text {
  "stage-{number.zero_pad("{count}".size)}-of-{count}.ppm"
}

fn save(path: Path, picture: Grid<Color>) { io.save(path, pictures.ppm(picture)) }

fn refuse(reasons: [Text]) -> u8 {
  for reason in reasons { io.print_error("bloom: {reason}") }
  1
}

fn main() -> u8 {
  options = cli.read<Options>("bloom") catch e { return cli.report(e) }
  run(options) catch failure {
    return match failure {
      Refusal(reason) => refuse(report.refusal(reason))
      TooFewColors(problem) => refuse([report.shortage(problem)])
      io.Error(e) => io.report(3, "bloom: {e}")
    }
  }

  0
}
