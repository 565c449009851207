// ribbons BUDGET PICTURE [--scale VOLUME] [--shares] [--tolerance PERCENT]
//
// Draws a water budget as a PNG file, and prints what a reader should know about it.
import cli
import io
import system
import ./basin { Basin }
import ./budget { Budget, Repeat }
import ./fit
import ./font
import ./page
import ./parser
import ./png
import ./report { Report }
import ./scale { Scale }
import ./tolerance { Tolerance }

// Draws a water budget as splitting and merging ribbons.
data Options {
  budget: cli.File,       // a text file, with lines such as "town: Mill" and "Weir -> Mill: 120"
  picture: cli.File,      // the PNG file to write
  scale: Scale?,          // the volume that one pixel of thickness stands for, such as 5 or 0.25
  shares: Bool,           // also show where the water came from, and who got what share
  tolerance: Tolerance?,  // raise no alarm for a place that's out by at most this percent
}

Options is cli.Cli {
  budget as "BUDGET",
  picture as "PICTURE",
  scale as "--scale VOLUME",
  tolerance as "--tolerance PERCENT"
}

table Misuse     | message: Str {
  same_file      | "the picture would overwrite the budget"
  scale_too_fine | "at that scale, a place would be over a million pixels thick"
}

type NotPng { path: Path }

fn run(options: Options) {
  // Nothing is written unless the budget was read without a mistake, from a different file.
  claim before io.save_with(picture, _, _) {
    parser.parse returned _ and io.is_same_file(options.budget.path(), picture) returned false
  }

  // An ordinary file is replaced only if it's empty, or begins as a PNG does.
  claim before io.save_with(picture, _, _) {
    any io.stat(path) returned found {
      path == picture
        and (found?.kind != :file or every contents: List<u8> {
          if io.holds(picture.display(), contents) {
            contents.is_empty() or contents.starts_with([137, 80, 78, 71, 13, 10, 26, 10])
          }
        })
    }
  }

  // That save is the only way in which a file can change.
  claim never uses files except [files.read, io.save_with]

  if io.is_same_file(options.budget.path(), options.picture.path()) { fail Misuse.same_file }
  budget = parser.parse(io.read(options.budget.path()))
  basin = Basin(budget, options.scale, options.tolerance)
  if basin.has_too_fine_a_scale() { fail Misuse.scale_too_fine }

  // This comes first, so that a river that's too long is refused before any other work.
  outline = fit.outline_within(basin, page.widest_diagram)
  report = Report.of(basin, options.shares)
  scene = page.compose(report, outline)
  fit.check_page(scene)
  save_picture(options.picture.path(), add => {
    png.write(scene.width, scene.height, (top, rows) => scene.paint(top, rows).into_pixels(), add)
  })

  warn_of_missing_glyphs(basin.budget)
  warn_of_repeats(basin.budget)
  io.write_stdout(report.text())
}

fn save_picture(path: Path, fill: fn(fn([u8]) fails io.Error) fails io.Error) {
  check_replaceable(path)
  io.save_with(path, add => {
    fill(add)
    check_replaceable(path)  // Painting can take a while, and a file may have been put there since.
  })
}

// The save itself deals with a device, a pipe or a folder, and reading from one might never end.
fn check_replaceable(path: Path) {
  if io.stat(path)?.kind != :file { return }
  var start = [u8(0); 8]
  size = io.open(path).read_at(0, edit start)
  if size > 0 and start[..size] != png.signature { fail NotPng { path } }
}

fn warn_of_missing_glyphs(budget: Budget) {
  for text in [budget.title, budget.unit] + budget.places.map(place => place.name) {
    if not font.can_draw(text) {
      io.print_error("ribbons: the font lacks characters in \"{text}\", so they're drawn as boxes")
    }
  }
}

fn warn_of_repeats(budget: Budget) {
  for Repeat { line, first } in budget.repeats {
    io.print_error("ribbons: line {line} repeats line {first}, and both are counted")
  }
}

fn report_error(exit_code: u8, message: Str) -> u8 {
  io.report(exit_code, "ribbons: {system.unquoted_line(message)}")
}

fn main() -> u8 {
  options = cli.read<Options>("ribbons") catch e { return cli.report(e) }
  run(options) catch failure {
    return match failure {
      parser.Mistake(mistake) => report_error(1, mistake.message())
      Misuse(misuse) => report_error(2, misuse.message)
      fit.TooLarge(_) => report_error(2, "the picture would be over a million pixels wide or tall")
      NotPng(file) =>
        report_error(2, "\"{file.path.display()}\" isn't a PNG, so the picture won't replace it")
      io.Error(error) => report_error(2, "{error}")
    }
  }

  0
}
