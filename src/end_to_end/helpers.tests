// What the tests that run the whole command share.
import file_details
import io
import server/scenarios { CommandResult, main_host, read_file_bytes }
import ../color { Color, rgb }
import ../grid { Dimensions }
import ../sketches { sketch }

// Stencils

pub const word_oi = "P1\n# the word Oi\n5 5\n11101\n10100\n10101\n10101\n11101\n"
pub const one_dark_pixel = "P3\n1 1\n255\n0 0 0\n"

// Refusals

pub fn refused(lines: [Text]) -> CommandResult {
  CommandResult { exit_code: 1, stderr: lines.map(line => "bloom: {line}\n").join("") }
}

pub const offer_of_auto_start = "or give --auto-start, which starts every area"

pub fn in_the_way(path: Str) -> CommandResult {
  advice = "so copy it or choose another folder"
  refused(["the stencil \"{path}\" would be replaced or removed by this run, {advice}"])
}

// Setting up the simulated disk

// Calls `work` on the simulated machine, with the folder that commands run in.
pub fn on_disk<T: Owned>(work: fn(io.Folder) -> T fails io.Error) -> T {
  main_host().run_function(() => work(io.Folder.open_to_edit(".")) catch e { panic("{e}") })
}

pub fn make_folder(path: Str) { on_disk(here => here.make_folders(path)) }

pub fn make_link(at: Str, target: Str) {
  on_disk(here => file_details.make_symlink_below(here, at, target))
}

pub fn make_hard_link(at: Str, twin: Str) {
  on_disk(here => file_details.make_hard_link_in(here, twin, at))
}

pub fn set_permissions(path: Str, mode: Int) {
  on_disk(here => file_details.set_metadata(here, path, mode))
}

// Looking at what a run left

pub fn names_in(folder: Path) -> List<Text> {
  main_host().run_function(() => io.list_names(folder) catch _ { panic("there's no such folder") })
}

// The name and contents of each picture. A save that's killed may leave a hidden file, which isn't
// one.
pub fn pictures_in(folder: Path) -> Map<Text, List<u8>?> {
  names = names_in(folder).filter(name => not name.starts_with("."))
  Map.of(names, name => (name, read_file_bytes("{folder.display()}/{name}")))
}

pub type Found = nothing | subfolder | link(List<u8>) | file(contents: List<u8>, mode: Int)

// Follows no link.
pub fn look_at(path: Str) -> Found {
  on_disk(here => {
    details = file_details.metadata_in(here, path) else return Found.nothing
    match details.kind {
      :folder => Found.subfolder
      :link => Found.link(file_details.link_target_in(here, path))
      else => Found.file(here.read(path), details.mode)
    }
  })
}

// The colors of a saved picture, in reading order.
pub fn saved_colors(name: Str, width: Int, height: Int) -> List<Color> {
  bytes = read_file_bytes(name) else panic("{name} wasn't saved")
  body = bytes.strip_prefix("P6\n{width} {height}\n255\n") else panic("{name} has a bad header")
  expect body.size == 3 * width * height
  body.chunks(3).map(pixel => rgb(pixel[0], pixel[1], pixel[2]))
}

// The rows of the print, with # for a color and . for black paper.
pub fn painted(width: Int, height: Int) -> Text {
  colors = saved_colors("out/bloom.ppm", width, height)
  size = Dimensions { width, height }
  var is_painted = grid.filled(size, false)
  size.each_point(at => is_painted.set(at, colors[size.position(at)] != rgb(0, 0, 0)))
  sketch(is_painted)
}
