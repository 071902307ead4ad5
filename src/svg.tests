import ./job { Job }
import ./job_size
import ./samples { job_of }
import ./sheet { Sheet }

fn text_of(plate: Plate, film: Film? = none) -> Text {
  var bytes = List<u8>()
  write(plate, film, piece => bytes.extend(piece))
  bytes.into_text() else panic("an SVG is text")
}

test "a plate is an SVG of circles at its printed size" {
  job = job_of("P3 3 1 2  1 2 2  2 2 2  0 2 2")
  expect text_of(Plate.new(job, :cyan, 90.0)) == """
    <svg xmlns="http://www.w3.org/2000/svg" width="0.3in" height="0.1in" viewBox="0 0 3 1">
    <title>cyan plate, 10 lines per inch at 90 degrees</title>
    <g fill="black">
    <circle cx="0.5000" cy="0.5000" r="0.3989"/>
    <circle cx="2.5000" cy="0.5000" r="0.7200"/>
    </g>
    </svg>

    """
}

test "on a sheet, the same circles are centered, and cut at the image's edge" {
  job = job_of("P3 3 1 2  1 2 2  2 2 2  0 2 2")
  film = Film.new(job_size.measure(job), false, Sheet { width: 8.5, height: 11 })
  expect text_of(Plate.new(job, :cyan, 90.0), film) == """
    <svg xmlns="http://www.w3.org/2000/svg" width="8.5in" height="11in" viewBox="0 0 8500 11000">
    <title>cyan plate, 10 lines per inch at 90 degrees</title>
    <g fill="black" transform="translate(4250 5500)">
    <g transform="translate(-150 -50) scale(100)">
    <clipPath id="image"><rect width="3" height="1"/></clipPath>
    <g clip-path="url(#image)">
    <circle cx="0.5000" cy="0.5000" r="0.3989"/>
    <circle cx="2.5000" cy="0.5000" r="0.7200"/>
    </g>
    </g>
    </g>
    </svg>

    """
}

test "a tall plate has each of its dots once" {
  job = Job { ..job_of("P3 1 20 1 " + "0 0 0 ".repeat(20)), ruling: 50 }
  plate = Plate.new(job, :black, each(0.0, 15.0, 45.0))
  lines = text_of(plate).lines().filter(line => line.starts_with("<circle")).map(line => Text(line))
  expect lines.size == plate.dots_between(0.0, 20.0).size
  expect Set.of(lines).size == lines.size
}
