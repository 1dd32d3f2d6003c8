// Reads a stencil's file, and makes sure that the run won't lose it.
import io
import system { FsError }
import ./grid { Grid }
import ./netpbm { Flaw }
import ./picture_folder { would_lose }

pub data BadStencil { file_name: Text, problem: Problem }
pub type Problem = unreadable(FsError) | flawed(Flaw) | in_the_way

pub fn read(path: Path) -> Grid<Bool> {
  netpbm.read_dark_pixels(path) catch failure {
    match failure {
      Flaw(flaw) => fail Problem.flawed(flaw)
      io.Error(e) => fail Problem.unreadable(e.reason)
    }
  }
}

pub fn check_out_of_the_way(path: Path, folder: Path) {
  is_in_the_way = would_lose(path, folder) catch e {
    if is_denial_of(e, path) { fail Problem.unreadable(:denied) }
    fail e
  }

  if is_in_the_way { fail Problem.in_the_way }
}

// A link may be out of reach, even though the file that it leads to could be read. Which call
// failed doesn't say whose link it was, since the stencil may be one of the folder's own stages.
fn is_denial_of(failure: io.Error, path: Path) -> Bool {
  failure.reason == :denied and failure.path == path.display()
}
