// Parses a line into a request. README.md lists the commands.
import ./design {
  Blend, Brief, ColorSteps, Form, Length, LusterSteps, Selection, SizeTolerance, Taper, Tolerance,
}
import ./pearl { Color, Diameter, Luster, Mm, Name, Pearl, Shape }
import ./refusal { Refusal }

pub type Request = query(Query) | command(Command) | quit

pub type Query =
  | help
  | pearl(id: Name)
  | pearls(tray: Name?)
  | pieces
  | inspect(name: Name)
  | show
  | leave
  | pick(name: Name)

pub type Command =
  | add(Pearl)
  | remove(id: Name)
  | rename(id: Name, new_id: Name)
  | open(name: Name, brief: Brief, size: Diameter?, center: Name?, blend: Blend)
  | reject(a: Name, b: Name)
  | judge(Verdict)

// What a grader can do to the draft that they're inspecting.
pub type Verdict = pin(id: Name, place: Text?) | unpin(id: Name) | blend(Blend) | confirm | discard

table Verb | arguments: Str {
  add      | "pearl tray mm shape color luster"
  remove   | "pearl"
  rename   | "pearl new-name"
  pearl    | "pearl"
  pearls   | "[tray]"
  strand   | "piece length=mm taper=mm tolerance=mm shape=shape,... [option ...]"
  pair     | "piece tolerance=mm shape=shape,... [option ...]"
  pieces   | ""
  inspect  | "piece"
  show     | ""
  pin      | "pearl [place]"
  unpin    | "pearl"
  reject   | "pearl other-pearl"
  blend    | "0|1|2|off"
  confirm  | ""
  discard  | ""
  leave    | ""
  pick     | "piece"
  help     | ""
  quit     | ""
}

fn Verb.usage(self) -> Text { "{@name.upper_ascii()} {@arguments}".trim_end() }

const option_choices =
  "size=mm color=color,... luster=lowest color-tolerance=0..2 luster-tolerance=0..3"

const strand_option_choices = "blend=0..2 center=pearl"

pub fn help() -> List<Text> {
  Verb.all.map(verb => verb.usage()) + [
    "option is one of: {option_choices}",
    "for a strand, it may also be: {strand_option_choices}",
    shape_choices(),
    color_choices(),
    luster_choices(),
  ]
}

// Case is ignored everywhere, so that P7 and p7 can't be entered as two pearls.
fn folded(line: [u8]) -> Text { line.utf8_lossy().lower_ascii() }

fn verb_of(line: [u8]) -> Verb? { Verb.from_name(try folded(line).words().first()) }

// This goes by the first word alone, so the rest of the line needn't parse.
pub fn asks_for_a_piece(line: [u8]) -> Bool { verb_of(line) is some(:strand | :pair | :inspect) }

pub fn parse(line: [u8]) -> Request {
  verb = verb_of(line) else fail Refusal(:unknown, "no such command")
  text = folded(line)
  words = text.words().list()
  match (verb, words[1..]) {
    (:add, [id, tray, diameter, shape, color, luster]) => :command(:add(Pearl {
      id: parse_name(id),
      tray: parse_name(tray),
      diameter: parse_diameter(diameter),
      shape: parse_shape(shape),
      color: parse_color(color),
      luster: parse_luster(luster),
    }))
    (:pearl, [id]) => :query(:pearl(parse_name(id)))
    (:remove, [id]) => :command(:remove(parse_name(id)))
    (:rename, [id, new_id]) => :command(:rename(parse_name(id), parse_name(new_id)))
    (:pearls, []) => :query(:pearls(none))
    (:pearls, [tray]) => :query(:pearls(parse_name(tray)))
    (:strand | :pair, [name, _, ..]) => :command(parse_open(verb, parse_name(name), words[2..]))
    (:pieces, []) => :query(:pieces)
    (:inspect, [name]) => :query(:inspect(parse_name(name)))
    (:show, []) => :query(:show)
    (:pin, [id]) => :command(:judge(:pin(parse_name(id), none)))
    (:pin, [id, place]) => :command(:judge(:pin(parse_name(id), place.upper_ascii())))
    (:unpin, [id]) => :command(:judge(:unpin(parse_name(id))))
    (:reject, [a, b]) if a != b => :command(:reject(parse_name(a), parse_name(b)))
    (:blend, ["off"]) => :command(:judge(:blend(none)))
    (:blend, [word]) if blend_steps(word) is some(steps) => :command(:judge(:blend(steps)))
    (:confirm, []) => :command(:judge(:confirm))
    (:discard, []) => :command(:judge(:discard))
    (:leave, []) => :query(:leave)
    (:pick, [name]) => :query(:pick(parse_name(name)))
    (:help, []) => :query(:help)
    (:quit, []) => :quit
    else => fail Refusal(:bad, "usage: {verb.usage()}")
  }
}

// ## Briefs

// The `key=value` words that haven't been read yet.
type Settings { values: Map<Text, Text> }

fn Settings.new(words: [Str]) -> Settings {
  var values = Map<Text, Text>()
  for word in words {
    (key, rest) = word.cut('=')
    value = rest else fail Refusal(:bad, "write each setting as key=value")
    if values.has(key) { fail Refusal(:bad, "a setting is given twice") }
    values[key] = value
  }

  Settings { values }
}

fn Settings.optional(edit self, key: Str) -> Text? { @values.swap_remove(key) }

fn Settings.required(edit self, key: Str) -> Text {
  @optional(key) else fail Refusal(:bad, "{key}= is missing")
}

fn parse_open(verb: Verb, name: Name, words: [Str]) -> Command {
  var settings = Settings(words)
  form: Form = if verb is :pair { :pair } else { read_strand(edit settings) }
  brief = Brief {
    form,
    tolerance: read_tolerance(edit settings),
    selection: read_selection(edit settings),
  }

  size: Diameter? = if settings.optional("size") is some(word) {
    parse_diameter(word)
  } else {
    none
  }

  var center: Name? = none, blend: Blend = none, choices: Text = option_choices
  if verb is :strand {
    if settings.optional("center") is some(word) { center = parse_name(word) }
    if settings.optional("blend") is some(word) {
      blend = blend_steps(word) else fail Refusal(:bad, "blend is 0 to 2")
    }

    choices.add(" {strand_option_choices}")
  }

  if not settings.values.is_empty() { fail Refusal(:bad, "option is one of: {choices}") }
  :open(name, brief, size, center, blend)
}

fn read_strand(edit settings: Settings) -> Form {
  length = Length.of(parse_mm(settings.required("length")))
    else fail Refusal(:bad, "length is 100 to 1500 mm")
  taper =
    Taper.of(parse_mm(settings.required("taper"))) else fail Refusal(:bad, "taper is 0 to 21 mm")
  :strand(length, taper)
}

fn read_tolerance(edit settings: Settings) -> Tolerance {
  size = SizeTolerance.of(parse_mm(settings.required("tolerance")))
    else fail Refusal(:bad, "tolerance is 0 to 1 mm")
  color = ColorSteps.of(parse_steps(settings.optional("color-tolerance") else "0"))
    else fail Refusal(:bad, "color-tolerance is 0 to 2")
  luster = LusterSteps.of(parse_steps(settings.optional("luster-tolerance") else "1"))
    else fail Refusal(:bad, "luster-tolerance is 0 to 3")
  Tolerance { size, color, luster }
}

fn read_selection(edit settings: Settings) -> Selection {
  shapes = settings.required("shape")
  colors = settings.optional("color")
  Selection {
    shapes: shapes.split(',').map(word => parse_shape(word)),
    colors: if colors is some(words) {
      words.split(',').map(word => parse_color(word))
    } else {
      copy Color.all[..]
    },
    min_luster: parse_luster(settings.optional("luster") else "dull"),
  }
}

// ## Words

fn parse_steps(word: Str) -> Int {
  word.parse_digits(10) else fail Refusal(:bad, "write a number of steps in digits")
}

table blend_steps(word: Str) -> ColorSteps? {
  "0"  => 0
  "1"  => 1
  "2"  => 2
  else => none
}

fn parse_name(word: Str) -> Name {
  Name.of(word) else fail Refusal(:bad, "a name is 1 to 24 letters, digits, - or _")
}

fn parse_mm(word: Str) -> Mm {
  Mm.read(word) else fail Refusal(:bad, "write millimeters to one decimal place, as in 10.4")
}

fn parse_diameter(word: Str) -> Diameter {
  Diameter.of(parse_mm(word)) else fail Refusal(:bad, "a diameter is 4 to 25 mm")
}

fn parse_shape(word: Str) -> Shape {
  Shape.from_name(word) else fail Refusal(:bad, shape_choices())
}

fn parse_color(word: Str) -> Color {
  Color.from_name(word) else fail Refusal(:bad, color_choices())
}

fn parse_luster(word: Str) -> Luster {
  Luster.from_name(word) else fail Refusal(:bad, luster_choices())
}

fn shape_choices() -> Text { one_of("shape", Shape.all.map(shape => shape.name)) }
fn color_choices() -> Text { one_of("color", Color.all.map(color => color.name)) }
fn luster_choices() -> Text { one_of("luster", Luster.all.map(luster => luster.name)) }

fn one_of(what: Str, choices: [Str]) -> Text { "{what} is one of: {choices.join(" ")}" }
