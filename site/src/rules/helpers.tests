import ./line { Stop }
import ./wagon { Brakes, Mark, Tonnes, Wagon }

// A van that breaks no rule unless it's told to.
pub fn van(
  marks: List<Mark> = [],
  tonnes: Tonnes = 30,
  brakes: Brakes = :working,
  stop: Stop = :saltmarsh,
) -> Wagon {
  Wagon { number: 100, kind: :van, tonnes, stop, brakes, marks }
}

pub fn marked(mark: Mark, stop: Stop = :saltmarsh) -> Wagon { van(marks: [mark], stop: stop) }
