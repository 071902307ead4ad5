import ./plate { Job }
import ./samples { job_of }

fn text_of(plate: Plate) -> Text {
  var bytes = List<u8>()
  write(plate, piece => bytes.extend(piece))
  bytes.into_text() else panic("an SVG is text")
}

test "a plate is a page of circles at its printed size" {
  job = job_of("P3 3 1 2  1 2 2  2 2 2  0 2 2")
  expect text_of(Plate.new(job, :cyan, 90.0)) == """
    <svg xmlns="http://www.w3.org/2000/svg" width="0.3in" height="0.1in" viewBox="0 0 3 1">
    <title>cyan plate, 10 lines per inch at 90 degrees</title>
    <g fill="black">
    <circle cx="0.5000" cy="0.5000" r="0.3989"/>
    <circle cx="2.5000" cy="0.5000" r="0.7200"/>
    </g>
    </svg>

    """
}

test "a tall plate has each of its dots once" {
  job = Job { ..job_of("P3 1 20 1 " + "0 0 0 ".repeat(20)), ruling: 50 }
  plate = Plate.new(job, :black, each(0.0, 15.0, 45.0))
  lines = text_of(plate).lines().filter(line => line.starts_with("<circle")).map(line => Text(line))
  expect lines.size == plate.dots_between(0.0, 20.0).size
  expect Set.of(lines).size == lines.size
}

test decimal_places {
  1e-7 => 11
  1.0  => 4
  6.0  => 3
  1e7  => 1
}
