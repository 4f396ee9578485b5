// Parses a line into a request. README.md lists the commands.
import ./pearl { Color, Diameter, Luster, Mm, Name, Pearl, Shape }
import ./refusal { Refusal }

pub type Request = query(Query) | command(Command) | quit

pub type Query = help | pearl(id: Name) | pearls(tray: Name?)

pub type Command = add(Pearl) | remove(id: Name)

table Verb | arguments: Str {
  add      | "pearl tray mm shape color luster"
  remove   | "pearl"
  pearl    | "pearl"
  pearls   | "[tray]"
  help     | ""
  quit     | ""
}

fn Verb.usage(self) -> Text { "{@name.upper_ascii()} {@arguments}".trim_end() }

pub fn help() -> List<Text> {
  Verb.all.map(verb => verb.usage()) + [shape_choices(), color_choices(), luster_choices()]
}

// Case is ignored everywhere, so that P7 and p7 can't be entered as two pearls.
pub fn parse(line: [u8]) -> Request {
  text = line.utf8_lossy().lower_ascii()
  words = text.words().list()
  verb = Verb.from_name(words.first() else "") else fail Refusal(:unknown, "no such command")
  match (verb, words[1..]) {
    (:add, [id, tray, diameter, shape, color, luster]) => :command(:add(Pearl {
      id: parse_name(id),
      tray: parse_name(tray),
      diameter: parse_diameter(diameter),
      shape: parse_shape(shape),
      color: parse_color(color),
      luster: parse_luster(luster),
    }))
    (:pearl, [id]) => :query(:pearl(parse_name(id)))
    (:remove, [id]) => :command(:remove(parse_name(id)))
    (:pearls, []) => :query(:pearls(none))
    (:pearls, [tray]) => :query(:pearls(parse_name(tray)))
    (:help, []) => :query(:help)
    (:quit, []) => :quit
    else => fail Refusal(:bad, "usage: {verb.usage()}")
  }
}

fn parse_name(word: Str) -> Name {
  Name.of(word) else fail Refusal(:bad, "a name is 1 to 24 letters, digits, - or _")
}

fn parse_mm(word: Str) -> Mm {
  Mm.read(word) else fail Refusal(:bad, "write millimeters to one decimal place, as in 10.4")
}

fn parse_diameter(word: Str) -> Diameter {
  Diameter.of(parse_mm(word)) else fail Refusal(:bad, "a diameter is 4 to 25 mm")
}

fn parse_shape(word: Str) -> Shape {
  Shape.from_name(word) else fail Refusal(:bad, shape_choices())
}

fn parse_color(word: Str) -> Color {
  Color.from_name(word) else fail Refusal(:bad, color_choices())
}

fn parse_luster(word: Str) -> Luster {
  Luster.from_name(word) else fail Refusal(:bad, luster_choices())
}

fn shape_choices() -> Text { one_of("shape", Shape.all.map(shape => shape.name)) }
fn color_choices() -> Text { one_of("color", Color.all.map(color => color.name)) }
fn luster_choices() -> Text { one_of("luster", Luster.all.map(luster => luster.name)) }

fn one_of(what: Str, choices: [Str]) -> Text { "{what} is one of: {choices.join(" ")}" }
