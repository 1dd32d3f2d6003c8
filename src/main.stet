// The command: reads the artist's choices, grows the bloom and saves the pictures.
import cli
import io
import ./artwork { Artwork }
import ./automatic_starts { added_starts }
import ./canvas { Canvas, Shape, Wall }
import ./color { Color, rgb }
import ./compromises
import ./deck { Dealing, Degrees, Order, TooFewColors }
import ./grid { Dimensions, Length, Point }
import ./growth { Placement }
import ./netpbm
import ./picture_folder { save_pictures, would_lose }
import ./plan { Plan, Refusal }
import ./report
import ./start { Start }
import ./stencil { Stencil }
import ./stencil_file { BadStencil, Problem }

const compromises_listed = 5
const default_size = Dimensions { width: 512, height: 512 }

// Grows a print in which no two pixels share a color, and saves it in FOLDER.
data Options {
  folder: cli.File,             // where to save the pictures
  size: Dimensions?,            // the canvas, in pixels (default: the stencil's size, or 512x512)
  shape: Shape = :rectangle,    // the part of the canvas to fill
  stencil: cli.File?,           // a PBM, PGM or PPM: the bloom grows where it's dark
  invert: Bool,                 // grow where the stencil is light instead
  starts: List<Start>,          // a starting point and its color, or the middle if there's none
  auto_start: Bool,             // add a starting point to every area that has none
  walls: List<Wall>,            // a wall through these points
  wall_width: Length = 3,       // how thick the walls are
  order: Order = :hue,          // how the colors are dealt
  first_hue: Degrees = 0,       // where --order hue begins: 0 is red, 120 green and 240 blue
  seed: Int = 1,                // another seed gives another print
  paper: Color = rgb(0, 0, 0),  // the color of walls, and around the shape
  stages: Size = 3,             // how many pictures of the unfinished bloom to save
} where stencil is not none or not invert, "--invert needs --stencil"

Options is cli.Cli {
  folder as "FOLDER",
  size as "--size WxH",
  shape as "--shape",
  stencil as "--stencil FILE",
  starts as "--start X,Y[=COLOR]",
  walls as "--wall X,Y:X,Y",
  order as "--order",
  paper as "--paper COLOR"
}

fn Options.folder_path(self) -> Path { picture_folder.path_of(@folder) }

// No work begins, and no file is touched, until the canvas is found to have no walled-off area.
claim before deck.deal(_, _, _) { Plan.new returned _ }
claim before io.make_folders(_, _) { Plan.new returned _ and deck.deal returned _ }
claim before picture_folder.save(_, _, _) { artwork.make returned _ }
claim before save_pictures(_, _, _, _) { artwork.make returned _ }
claim never uses files except [netpbm.read_dark_pixels, would_lose, io.make_folders, save_pictures]

fn run(options: Options) {
  // The canvas is laid out with the artist's stencil.
  claim before Plan.new(canvas, _) {
    last load_stencil(options) returned cutout and canvas == lay_out(options, cutout)
  }

  // No file is touched until the stencil is found to be out of the way.
  claim before io.make_folders(_, _) { was_stencil_found_safe(options) }
  claim before save_pictures(_, _, _, _) { was_stencil_found_safe(options) }

  // The plan has the artist's starting points, and the deck is dealt for it as she chose.
  claim before Plan.new(canvas, starts) {
    chosen = options.starts.map(start => start.at)
    if options.auto_start {
      starts == chosen + added_starts(canvas, chosen)
    } else {
      starts == chosen
    }
  }

  claim before deck.deal(count, reserved, dealing) {
    last Plan.new returned plan
      and count == plan.canvas.open_count()
      and (reserved is not none) == plan.canvas.does_paper_show()
      and dealing.order == options.order
      and dealing.first_hue == options.first_hue
      and dealing.seed == options.seed
  }

  // The deck is rearranged for the colors that she named for her starts.
  claim before deck.Deck.with_start_colors(dealt, named_colors) {
    last deck.deal returned cards
      and identical(dealt, cards)
      and named_colors == options.starts.map(start => start.named_color())
  }

  claim before artwork.make(plan, dealt, paper) {
    last Plan.new returned planned
      and last deck.Deck.with_start_colors returned cards
      and identical(plan, planned)
      and identical(dealt, cards)
      and paper == options.paper
  }

  // One bloom is grown, and that's the one that the artist is given.
  claim artwork.make.calls.size <= 1
  claim before save_pictures(folder, art, stages, ringed) {
    last artwork.make returned made
      and identical(art, made)
      and are_the_worst(ringed, art)
      and folder == options.folder_path()
      and stages == options.stages
  }

  claim before report.started(starts, print) {
    last artwork.make returned made and identical(print, made.picture) and starts == options.starts
  }

  claim before report.worst(listed) {
    last artwork.make returned made and are_the_worst(listed, made)
  }

  claim if succeeds { save_pictures returned _ }
  claim never uses picture_folder.save except [save_pictures]

  canvas = lay_out(options, load_stencil(options))
  chosen = options.starts.map(start => start.at)
  added: List<Point> = if options.auto_start { added_starts(canvas, chosen) } else { [] }
  plan = Plan(canvas, chosen + added)

  reserved: Color? = if plan.canvas.does_paper_show() { options.paper } else { none }
  dealing = Dealing { order: options.order, first_hue: options.first_hue, seed: options.seed }
  named_colors = options.starts.map(start => start.named_color())
  proof growth.starts_fit(plan)
  dealt = deck.deal(plan.canvas.open_count(), reserved, dealing).with_start_colors(named_colors)

  // A large bloom takes a while, so a bad folder should be found first.
  folder = options.folder_path()
  picture_folder.make(folder)

  art = artwork.make(plan, dealt, options.paper)
  worst = compromises.worst(art.placements, compromises_listed)
  save_pictures(folder, art, options.stages, worst)

  Console.print(report.dealt(dealt))
  if not added.is_empty() { Console.print(report.added(added)) }
  for line in report.started(options.starts, art.picture) { Console.print(line) }
  for line in report.worst(worst) { Console.print(line) }
}

spec fn was_stencil_found_safe(options: Options) -> Bool {
  if options.stencil is some(file) {
    would_lose(file.path(), options.folder_path()) returned false
  }
}

fn load_stencil(options: Options) -> Stencil? {
  claim if succeeds and options.stencil is none { result is none }
  claim if succeeds and options.stencil is some(file) {
    result is some(loaded)
      and loaded.is_inverted == options.invert
      and any netpbm.read_dark_pixels(path) returned dark {
        path == file.path() and dark == loaded.dark
      }
  }

  file = try options.stencil
  {
    dark = stencil_file.read(file.path())
    stencil_file.check_out_of_the_way(file.path(), options.folder_path())
    Stencil { dark, is_inverted: options.invert }
  } catch Problem(problem) {
    fail BadStencil { file_name: file.text(), problem }
  }
}

fn lay_out(options: Options, cutout: Stencil?) -> Canvas {
  claim every at: Point {
    size = result.open.size
    result.is_open(at)
      == (walled_shape(options, size).is_open(at)
        and if cutout is some(given) { given.leaves_open(size, at) })
  }

  var canvas = walled_shape(options, options.size else cutout?.dark.size else default_size)
  if cutout is some(given) { canvas.add_stencil(given) }
  canvas
}

fn walled_shape(options: Options, size: Dimensions) -> Canvas {
  claim result.open.size == size

  var canvas = Canvas(size, options.shape)
  for wall in options.walls { canvas.add_wall(wall, options.wall_width) }
  canvas
}

spec fn are_the_worst(listed: [Placement], art: Artwork) -> Bool {
  compromises.are_worst_of(listed, art.placements)
    and listed.size == min(5, art.placements.count(placed => placed.mismatch > 0))
}

fn refuse(reasons: [Text]) -> u8 {
  for reason in reasons { io.print_error("bloom: {reason}") }
  1
}

fn main() -> u8 {
  options = cli.read<Options>("bloom") catch e { return cli.report(e) }
  run(options) catch failure {
    return match failure {
      BadStencil(refused) => refuse(report.bad_stencil(refused))
      Refusal(reason) => refuse(report.refusal(reason, options.stencil?.text()))
      TooFewColors(problem) => refuse([report.shortage(problem)])
      io.Error(e) => io.report(3, "bloom: {e}")
    }
  }

  0
}
