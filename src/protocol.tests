import random

fn refusal_of(line: Str) -> Text {
  _ = parse(line) catch e { return "{e.code.name} {e.message}" }
  "accepted"
}

test "a pearl's grades are checked as they come in" {
  for (line, refusal) in [
    ("", "unknown no such command"),
    ("ADD p1", "bad usage: ADD pearl tray mm shape color luster"),
    ("ADD p1 t1 4 round green good", "accepted"),
    ("  add  P1\tT1 25.0 Round GREEN good ", "accepted"),
    ("ADD p1 t1 3.9 round green good", "bad a diameter is 4 to 25 mm"),
    ("ADD p1 t1 25.1 round green good", "bad a diameter is 4 to 25 mm"),
    ("ADD p1 t1 10.25 round green good", "bad write millimeters to one decimal place, as in 10.4"),
    ("ADD pé t1 10 round green good", "bad a name is 1 to 24 letters, digits, - or _"),
    ("ADD p1 t1 10 round green shiny", "bad luster is one of: dull fair good excellent"),
  ] {
    expect refusal_of(line) == refusal
  }
}

test "any bytes are either parsed or refused" (line: List<u8>) {
  _ = parse(line) catch _ { return }
}

test "a brief's settings are checked as they come in" {
  rest = "tolerance=0.2 shape=round"
  for (line, refusal) in [
    ("STRAND s taper=0 length=100 {rest}", "accepted"),
    ("PAIR p {rest},drop size=9 color=blue,gray luster=good color-tolerance=2", "accepted"),
    ("STRAND s length=450 {rest}", "bad taper= is missing"),
    ("STRAND s length=99.9 taper=0 {rest}", "bad length is 100 to 1500 mm"),
    ("STRAND s length=450 taper=-1 {rest}", "bad taper is 0 to 21 mm"),
    ("PAIR p tolerance=1.1 shape=round", "bad tolerance is 0 to 1 mm"),
    ("PAIR p {rest} color-tolerance=3", "bad color-tolerance is 0 to 2"),
    ("PAIR p {rest} luster-tolerance=4", "bad luster-tolerance is 0 to 3"),
    ("PAIR p {rest} luster-tolerance=-1", "bad write a number of steps in digits"),
    ("PAIR p {rest} color=blue,pink", "bad {color_choices()}"),
    ("PAIR p {rest} shape=drop", "bad a setting is given twice"),
    ("PAIR p {rest} 10", "bad write each setting as key=value"),
    ("PAIR p {rest} length=450", "bad option is one of: {option_choices}"),
    ("STRAND s taper=0 length=100 {rest} blend=3", "bad blend is 0 to 2"),
    ("STRAND s taper=0 length=100 {rest} blend=off", "bad blend is 0 to 2"),
    ("PAIR p {rest} blend=1", "bad option is one of: {option_choices}"),
    ("PAIR p {rest} center=g1", "bad option is one of: {option_choices}"),
    ("STRAND s taper=0 length=100 {rest} center=", "bad a name is 1 to 24 letters, digits, - or _"),
    (
      "STRAND s taper=0 length=100 {rest} centre=c",
      "bad option is one of: {option_choices} {strand_option_choices}",
    ),
    ("PAIR p {rest},", "bad {shape_choices()}"),
  ] {
    expect refusal_of(line) == refusal
  }
}

// The proofs begin with a parsed command, so these tests are what ties them to a grader's typing.

// Writes a measurement without Decimal's help, and as a person would, so 10.0 is "10".
fn typed(mm: Mm) -> Text {
  if mm.units % 10 == 0 { "{mm.units / 10}" } else { "{mm.units / 10}.{mm.units % 10}" }
}

type SomeShapes = List<Shape> where 1 <= it.size <= 8
type SomeColors = List<Color> where 1 <= it.size <= 12

test "every setting is read as it was typed, in any order, or else has its default" (
  form: Form,
  tolerance: SizeTolerance,
  color_steps: ColorSteps?,
  luster_steps: LusterSteps?,
  shapes: SomeShapes,
  colors: SomeColors?,
  luster: Luster?,
  size: Diameter?,
  has_center: Bool,
  blend_if_strand: Blend,
  seed: u64,
) {
  var words: List<Text> = [
    "tolerance={typed(tolerance)}",
    "shape={shapes.map(shape => shape.name).join(",")}",
  ]
  var center: Name? = none, blend: Blend = none
  if form is :strand(length, taper) {
    words.append(["length={typed(length)}", "taper={typed(taper)}"])
    blend = blend_if_strand
    if blend is some(steps) { words.push("blend={steps}") }
    if has_center {
      words.push("center=P-1")
      center = "p-1"
    }
  }

  if size is some(mm) { words.push("size={typed(mm)}") }
  if colors is some(chosen) {
    words.push("color={chosen.map(color => color.name).join(",")}")
  }

  if luster is some(lowest) { words.push("luster={lowest.name}") }
  if color_steps is some(steps) { words.push("color-tolerance={steps}") }
  if luster_steps is some(steps) { words.push("luster-tolerance={steps}") }
  var rng = random.new(seed)
  rng.shuffle(edit words)

  brief = Brief {
    form,
    tolerance: Tolerance {
      size: tolerance,
      color: color_steps else 0,
      luster: luster_steps else 1,
    },
    selection: Selection {
      shapes,
      colors: colors else copy Color.all[..],
      min_luster: luster else :dull,
    },
  }

  line = "{if form is :pair { "PAIR" } else { "STRAND" }} Moana {words.join(" ")}"
  for spelling in [line, line.upper_ascii()] {
    expect parse(spelling) == :command(:open("moana", brief, size, center, blend))
  }
}

test "a pearl is read as it was typed" (
  diameter: Diameter,
  shape: Shape,
  color: Color,
  luster: Luster,
) {
  line = "ADD P-1 T_2 {typed(diameter)} {shape.name} {color.name} {luster.name}"
  expect parse(line)
    == :command(:add(Pearl { id: "p-1", tray: "t_2", diameter, shape, color, luster }))
}
