// A slow, plain model of a small design, for other tests to compare with. It's written from
// README.md and NOTES.md, and calls none of the code that it checks.
import ./dyes { Combination }
import ./grid { Point }
import ./report { OutcomeView, Verdict }

pub type Hue = red | green | blue

// Every grid has 3 rows of 4 characters, and a spot is one of those, in reading order. A mark is
// never in the last, so that a chart can always have a colored cell there.
pub type Spot = Int where 0 <= it < 11

// A grid has the mark 9 at its `anchor`, so that most layers fit. It may also have the mark 1,
// which needn't agree with the 9.
pub data Marking { anchor: Spot, other: Spot? = none }
pub data Picture { hues: [Hue?; 11], last: Hue, marking: Marking }
pub data Drawing { has_wax: [Bool; 12], marking: Marking }

pub type Layer = a | b
pub type Move = wax(Layer) | remove(Layer) | dye(Hue)
pub type Moves = List<Move> where it.size <= 6

// What each color of cloth becomes in each dye.
pub type Results = [[Hue?; 3]; 3]

// The bare cloth is red. `a` is always there, and `b` may be missing.
pub data Sketch { chart: Picture, a: Drawing, b: Drawing?, moves: Moves, results: Results }
pub type Replacement = chart(Picture) | a(Drawing) | b(Drawing) | baths(Moves) | dyes(Results)

pub fn Replacement.file_name(self) -> Str {
  match self {
    :chart(_) => "chart.txt"
    :a(_) => "a.txt"
    :b(_) => "b.txt"
    :baths(_) => "baths.txt"
    :dyes(_) => "dyes.txt"
  }
}

pub fn Sketch.after(self, replacement: Replacement) -> Sketch {
  match replacement {
    :chart(chart) => Sketch { ..self, chart }
    :a(a) => Sketch { ..self, a }
    :b(b) => Sketch { ..self, b }
    :baths(moves) => Sketch { ..self, moves }
    :dyes(results) => Sketch { ..self, results }
  }
}

fn Marking.digit_at(self, spot: Int) -> Char? {
  if spot == @anchor { '9' } else if @other == spot { '1' } else { none }
}

// The spot of the mark 1, unless the 9 hides it.
fn Marking.low(self) -> Int? {
  if @other is some(spot) and spot != @anchor { spot } else { none }
}

fn Marking.rows(self, symbol_at: fn(Int) -> Char) -> List<Text> {
  var rows: List<Text> = ["", "", ""]
  for spot in 0..12 {
    rows[spot / 4].push_char(@digit_at(spot) else symbol_at(spot))
  }

  rows
}

fn Picture.hue_at(self, spot: Int) -> Hue? {
  if @marking.digit_at(spot) is not none { return none }
  if spot == 11 { @last } else { @hues[spot] }
}

fn Drawing.file(self) -> Text {
  @marking.rows(spot => if @has_wax[spot] { '#' } else { '.' }).join("\n")
}

const new_workshops_table = "# One combination on each line, as in: yellow + indigo = green\n"

pub fn Sketch.files(self) -> Map<Text, Text> {
  letters = @chart.marking.rows(spot => if @chart.hue_at(spot) is some(hue) {
    Char(hue.name[0])
  } else {
    '.'
  })

  var baths = "cloth red\n", dyes = ""
  for move in @moves {
    baths += match move {
      :wax(layer) => "wax {layer}.txt\n"
      :remove(layer) => "remove {layer}.txt\n"
      :dye(dye) => "dye {dye}\n"
    }
  }

  for cloth in Hue.all {
    for dye in Hue.all {
      if @results[Int(cloth)][Int(dye)] is some(hue) { dyes += "{cloth} + {dye} = {hue}\n" }
    }
  }

  var files = Map<Text, Text>()
  files["chart.txt"] = "r = red\ng = green\nb = blue\n{letters.join("\n")}"
  files["baths.txt"] = baths
  files["dyes.txt"] = if dyes.is_empty() { new_workshops_table } else { dyes }
  files["a.txt"] = @a.file()
  if @b is some(drawing) { files["b.txt"] = drawing.file() }
  files
}

// Only a new workshop has a table with no combination.
pub fn Sketch.can_upload(self, name: Str) -> Bool {
  name != "dyes.txt" or @results.any(row => row.any(hue => hue is not none))
}

fn Sketch.has_step_with(self, layer: Layer) -> Bool {
  @moves.has(:wax(layer)) or @moves.has(:remove(layer))
}

// The files that it takes to make the cloth.
pub fn Sketch.needed_files(self) -> Map<Text, Text> {
  @files()
    .filter((name, _) => Layer.all.all(layer => name != "{layer}.txt" or @has_step_with(layer)))
}

// How far down and to the right one spot is from another.
pub fn distance(from: Int, to: Int) -> (Int, Int) { (to / 4 - from / 4, to % 4 - from % 4) }

// The chart's spots that a layer acts on, or none if it's missing or doesn't fit.
fn Sketch.spots_under(self, layer: Layer) -> List<Int>? {
  drawing = try if layer is :a { some(@a) } else { @b }
  slide = distance(drawing.marking.anchor, @chart.marking.anchor)
  if drawing.marking.low() is some(low) and distance(low, try @chart.marking.low()) != slide {
    return none
  }

  var spots = List<Int>()
  for from in 0..12 {
    if not drawing.has_wax[from] or drawing.marking.digit_at(from) is not none { continue }
    for to in 0..12 {
      if distance(from, to) == slide { spots.push(to) }
    }
  }

  spots
}

// How each spot of the cloth comes out, or none if the design is inconsistent.
pub fn Sketch.outcomes(self) -> Map<Int, OutcomeView>? {
  var hues = [Hue.red; 12], has_wax = [false; 12], gaps: [Combination?; 12] = [none; 12]
  for move in @moves {
    match move {
      :wax(layer) => for spot in try @spots_under(layer) { has_wax[spot] = true }
      :remove(layer) => for spot in try @spots_under(layer) { has_wax[spot] = false }
      :dye(dye) => for spot in 0..12 {
        if has_wax[spot] or gaps[spot] is not none { continue }
        match @results[Int(hues[spot])][Int(dye)] {
          some(hue) => hues[spot] = hue
          none => gaps[spot] = Combination { cloth: hues[spot].name, dye: dye.name }
        }
      }
    }
  }

  var outcomes = Map<Int, OutcomeView>()
  for spot in 0..12 {
    intended = @chart.hue_at(spot) else continue
    outcomes[spot] = OutcomeView {
      status: if gaps[spot] is not none {
        :unknown
      } else if hues[spot] == intended {
        :right
      } else {
        :wrong
      },
      intended: intended.name,
      color: if gaps[spot] is none { hues[spot].name } else { none },
      missing: gaps[spot],
    }
  }

  outcomes
}

pub fn Sketch.verdict(self) -> Verdict {
  statuses = (@outcomes() else return :inconsistent).values().map(outcome => outcome.status)
  if statuses.has(:wrong) { :wrong } else if statuses.has(:unknown) { :unknown } else { :right }
}

// Whether the bath order could meet a combination that `other` changes, whatever its wax does.
pub fn Sketch.could_meet_change(self, other: Results) -> Bool {
  var hues: List<Hue> = [:red]
  for move in @moves {
    :dye(dye) = move else continue
    for hue in copy hues {
      today = @results[Int(hue)][Int(dye)]
      if today != other[Int(hue)][Int(dye)] { return true }
      if today is some(made) { hues.push_unique(made) }
    }
  }

  false
}

// The same design, with only its first `count` steps.
pub fn Sketch.up_to(self, count: Int) -> Sketch {
  Sketch { ..self, moves: @moves.first_items(count) }
}

// A spot has wax if the last layer that was over it put wax on.
pub fn Sketch.has_wax(self, spot: Int) -> Bool {
  @moves.last_where(move => {
    move is :wax(layer) | :remove(layer) and @spots_under(layer) is some(spots) and spots.has(spot)
  }) is some(:wax(_))
}

// Whether there's something to do at a spot in step `number`.
pub fn Sketch.has_work(self, number: Int, spot: Int) -> Bool {
  (before, after) = (@up_to(number - 1).has_wax(spot), @up_to(number).has_wax(spot))
  if @moves[number - 1] is :dye(_) { not before } else { before != after }
}

// The colors that the cloth shows, in reading order.
pub fn Sketch.colors(self) -> List<Text> {
  var colors = List<Text>()
  for _, outcome in @outcomes() else panic("the design is inconsistent") {
    if outcome.color is some(color) { colors.push_unique(color) }
  }

  colors
}

// A color's letter on every sheet, if the chart had this legend. Three colors can't run past z.
pub fn Sketch.letter(self, legend: [(Char, Text)], color: Str) -> Char {
  if legend.first_where(((_, named)) => named == color) is some((letter, _)) { return letter }
  var others: List<Text> = ["red"]
  for count in 1..=@moves.size {
    for shown in @up_to(count).colors() { others.push_unique(shown) }
  }

  others.retain(other => legend.all(((_, named)) => named != other))
  free = "abcdefghijklmnopqrstuvwxyz".char_list().filter(c => legend.all(((used, _)) => used != c))
  free[others.find_where(other => other == color) else panic("the cloth never has that color")]
}

// The chart, with a symbol in place of each of its colored cells.
pub fn Sketch.map(self, symbol_at: fn(Int) -> Char) -> List<Text> {
  @chart.marking.rows(spot => if @chart.hue_at(spot) is none { '.' } else { symbol_at(spot) })
}

// Whether a layer in the bath order has the mark 1.
pub fn Sketch.uses_low_mark(self) -> Bool {
  (@has_step_with(:a) and @a.marking.low() is not none)
    or (@has_step_with(:b) and @b is some(drawing) and drawing.marking.low() is not none)
}

// How far this chart is slid to lie over an older one. The 9 always counts. If the 1 does too, they
// either agree or tie, and so the 1 decides.
pub fn Sketch.slide_onto(self, older: Sketch) -> (Int, Int) {
  (from, to) = (@chart.marking, older.chart.marking)
  counts_low = @uses_low_mark() or not Layer.all.any(layer => @has_step_with(layer))
  if counts_low and from.low() is some(start) and to.low() is some(end) {
    return distance(start, end)
  }

  distance(from.anchor, to.anchor)
}

pub fn spot_of(point: Point) -> Int { (point.row - 1) * 4 + point.column - 1 }
