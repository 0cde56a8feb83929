// Rules out a placement by asking what it would leave for the other chimneys.
import ./fall { Fall, Loads, all_falls }
import ./flaw { Flaw, completes, fits, has_flaw, is_choice, is_option, is_true, plain_flaw }
import ./grid { Cell }
import ./yard { Plan, Yard, is_answer, rubble_on }

// For each chimney, the falls that it might still have had.
type Options = List<List<Fall>>

spec fn is_among(falls: [Fall], options: [List<Fall>]) -> Bool {
  falls.size == options.size and (every i in 0..falls.size { options[i].has(falls[i]) })
}

// Whether these are all of each chimney's options, and nothing else.
spec fn are_options(yard: Yard, known: [Fall?], options: [List<Fall>]) -> Bool {
  options.size == known.size
    and (every chimney in 0..options.size {
      every fall: Fall {
        options[chimney].has(fall) == is_option(yard, known, chimney, fall)
      }
    })
}

// Whether no answer that builds on `known` has the chimney fall this way.
pub spec fn is_impossible(yard: Yard, known: [Fall?], chimney: Int, fall: Fall) -> Bool {
  every falls: List<Fall> {
    if completes(yard, known, falls) { falls.get(chimney) != some(fall) }
  }
}

pub type Inquiry {
  pub readonly yard: Yard,
  pub readonly known: Plan,
  pub readonly options: Options,
}
  claim @known.size == @yard.heights.size and @options.size == @known.size
  claim are_options(@yard, @known, @options)
  claim every falls: List<Fall> {
    if completes(@yard, @known, falls) { is_among(falls, @options) }
  }

pub fn Inquiry.new(yard: Yard, known: [Fall?]) -> Inquiry {
  require known.size == yard.heights.size
  claim result.yard == yard and result.known == known

  options = List.filled_by(known.size, chimney => options_for(yard, known, chimney))
  Inquiry { yard, known, options }
}

fn options_for(yard: Yard, known: [Fall?], chimney: Int) -> List<Fall> {
  require known.size == yard.heights.size and 0 <= chimney < known.size
  claim every fall: Fall { result.has(fall) == is_option(yard, known, chimney, fall) }
  claim every falls: List<Fall> {
    if completes(yard, known, falls) { result.has(falls[chimney]) }
  }

  if known[chimney] is some(placed) { return [placed] }

  // An answer's own fall never has a plain flaw, so the filter keeps it.
  prove every falls: List<Fall> {
    if completes(yard, known, falls) { plain_flaw(yard, known, falls[chimney]) is none }
  }

  all_falls(yard.side, yard.heights[chimney]).filter(fall => plain_flaw(yard, known, fall) is none)
}

// Looks for a reason that a chimney, which isn't yet known, can't have fallen this way.
pub fn Inquiry.flaw_in(self, chimney: Int, fall: Fall) -> Flaw? {
  require 0 <= chimney < @known.size and @known[chimney] is none
  claim if result is not none { is_impossible(@yard, @known, chimney, fall) }
  claim if result is some(flaw) { is_true(@yard, @known, chimney, fall, flaw) }
  claim (result is not none) == has_flaw(@yard, @known, chimney, fall)

  // A plain flaw rules a fall out, since an answer's own fall never has one.
  prove every falls: List<Fall> {
    if completes(@yard, @known, falls) { plain_flaw(@yard, @known, falls[chimney]) is none }
  }

  if plain_flaw(@yard, @known, fall) is some(found) { return found }
  shortage(@yard, @options_after(chimney, fall))
}

// The options that would be left if the chimney fell this way.
fn Inquiry.options_after(self, chimney: Int, fall: Fall) -> Options {
  require 0 <= chimney < @known.size and @known[chimney] is none
  claim if fits(@yard, @known, fall) {
    are_options(@yard, @known.with_item_at(chimney, some(fall)), result)
  }

  claim every falls: List<Fall> {
    if completes(@yard, @known, falls) and falls[chimney] == fall { is_among(falls, result) }
  }

  var supposed = @known
  supposed[chimney] = fall
  prove every cell: Cell {
    rubble_on(supposed, cell) == rubble_on(@known, cell) + fall.loads_on(cell)
  }

  prove every option: Fall {
    if fits(@yard, @known, fall) {
      fits(@yard, supposed, option)
        == (fits(@yard, @known, option) and suits(@yard, supposed, fall, option))
    }
  }

  List.filled_by(@options.size, other => narrowed(@yard, supposed, fall, other, @options[other]))
}

// What else an option has to do once `latest` has been added to `known`.
spec fn suits(yard: Yard, known: [Fall?], latest: Fall, option: Fall) -> Bool {
  option.is_clear_of(latest)
    and (every measure in yard.measures {
      latest.loads_on(measure.cell) == 0
        or option.loads_on(measure.cell) + rubble_on(known, measure.cell) <= measure.total
    })
}

// Drops the options that can't lie beside `latest`, which has just been added to `known`.
fn narrowed(yard: Yard, known: [Fall?], latest: Fall, chimney: Int, options: [Fall]) -> List<Fall> {
  require 0 <= chimney < known.size
  proved require known.has(some(latest))
  claim every option: Fall {
    result.has(option)
      == if known[chimney] is some(placed) {
        option == placed
      } else {
        options.has(option) and suits(yard, known, latest, option)
      }
  }

  claim every falls: List<Fall> {
    if completes(yard, known, falls) and options.has(falls[chimney]) { result.has(falls[chimney]) }
  }

  if known[chimney] is some(placed) { return [placed] }

  // The known rubble and that of one more of an answer's falls never come to more than was
  // measured.
  prove every falls: List<Fall> {
    if completes(yard, known, falls) {
      every measure in yard.measures {
        falls[chimney].loads_on(measure.cell) + rubble_on(known, measure.cell) <= measure.total
      }
    }
  }

  touched = yard.measures.filter(measure => latest.loads_on(measure.cell) > 0)
  spare = touched.map(measure => (measure.cell, measure.total - rubble_on(known, measure.cell)))
  options.filter(option => {
    option.is_clear_of(latest) and spare.all(((cell, loads)) => option.loads_on(cell) <= loads)
  })
}

// Finds a chimney with nowhere to go, or a measurement that the options are too light to reach.
fn shortage(yard: Yard, options: [List<Fall>]) -> Flaw? {
  claim match result {
    some(:crowds_out(chimney)) => 0 <= chimney < options.size and options[chimney].is_empty()
    some(:starves(measure, most)) => yard.measures.has(measure)
      and most < measure.total
      and (every falls: List<Fall> {
        if is_among(falls, options) { falls.sum(it => it.loads_on(measure.cell)) <= most }
      })
    none => options.all(falls => not falls.is_empty())
      and (every measure in yard.measures {
        any falls: List<Fall> {
          is_among(falls, options) and falls.sum(it => it.loads_on(measure.cell)) >= measure.total
        }
      })
    else => false
  }

  claim if result is not none {
    every falls: List<Fall> { not (is_answer(yard, falls) and is_among(falls, options)) }
  }

  if options.find_where(falls => falls.is_empty()) is some(chimney) { return :crowds_out(chimney) }
  prove every measure in yard.measures {
    any falls: List<Fall> {
      is_among(falls, options)
        and falls.sum(it => it.loads_on(measure.cell))
          == options.sum(it => heaviest(it, measure.cell))
    }
  } by {
    prove is_among(heaviest_choice(options, measure.cell), options)
  }

  for measure in yard.measures {
    most = options.sum(falls => heaviest(falls, measure.cell))
    if most < measure.total { return :starves(measure, most) }
  }

  none
}

// Shows that the most that `shortage` works out for a square can really be reached.
spec fn heaviest_choice(options: [List<Fall>], cell: Cell) -> [Fall] {
  require options.all(falls => not falls.is_empty())
  claim is_among(result, options)
  claim result.sum(it => it.loads_on(cell)) == options.sum(it => heaviest(it, cell))

  options.map(
    falls => falls.first_where(it => it.loads_on(cell) == heaviest(falls, cell)) else falls[0]
  )
}

// The most that any one of these falls leaves on a square.
fn heaviest(falls: [Fall], cell: Cell) -> Loads {
  claim every fall in falls { fall.loads_on(cell) <= result }
  claim result == 0 or falls.any(fall => fall.loads_on(cell) == result)

  var most: Loads = 0
  for fall in falls { most = max(most, fall.loads_on(cell)) }
  most
}
