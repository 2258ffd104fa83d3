test "reads every kind of line" {
  plan = parse("""
    # A comment, and then a blank line.

    sites pit yard port
    0 cut pit-yard port-pit
    5\tjoin yard-pit\r
    5 load port train #7,   8200 t
    6 only yard-port
    7 only
    9 heal
    9 tally yard
    10 standby port
    11 ready pit
    """)

  expect plan.names == ["pit", "yard", "port"]
  expect plan.steps == [
    Step { tick: 0, action: :change_links(:cut([(0, 1), (2, 0)])) },
    Step { tick: 5, action: :change_links(:join([(1, 0)])) },
    Step { tick: 5, action: :load(2, "train #7, 8200 t") },
    Step { tick: 6, action: :change_links(:only([(1, 2)])) },
    Step { tick: 7, action: :change_links(:only([])) },
    Step { tick: 9, action: :change_links(:heal) },
    Step { tick: 9, action: :tally(1) },
    Step { tick: 10, action: :standby(2) },
    Step { tick: 11, action: :ready(0) },
  ]
}

fn problem_in(text: Str) -> Problem? {
  _ = parse(text) catch mistake { return mistake.problem }
  none
}

test problem_in {
  ""                                     => :no_sites
  "sites"                                => :no_sites
  "0 heal"                               => :no_sites
  "sites rail-yard"                      => :dash_in_name("rail-yard")
  "sites a b, c, d"                      => :comma_in_name("b,")
  "sites a b # north"                    => :comment_among_names
  "sites pit#1 pit#2"                    => none
  "sites a b a"                          => :repeated_name("a")
  "sites a\nsites b"                     => :bad_tick("sites")
  "sites a\n-1 heal"                     => :bad_tick("-1")
  "sites a\n72057594037927936 heal"      => none
  "sites a\n72057594037927937 heal"      => :bad_tick("72057594037927937")
  "sites a\n99999999999999999999 heal"   => :bad_tick("99999999999999999999")
  "sites a\n2 heal\n1 heal"              => :out_of_order
  "sites a\n1"                           => :bad_action
  "sites a\n1 cut"                       => :bad_action
  "sites a\n1 heal a"                    => :bad_action
  "sites a\n1 load a"                    => :bad_action
  "sites a\n1 tally"                     => :bad_action
  "sites a\n1 tally a a"                 => :bad_action
  "sites a\n1 tally c"                   => :unknown_site("c")
  "sites a\n1 standby"                   => :bad_action
  "sites a\n1 standby a a"               => :bad_action
  "sites a\n1 standby c"                 => :unknown_site("c")
  "sites a\n1 ready"                     => :bad_action
  "sites a\n1 ready a a"                 => :bad_action
  "sites a\n1 ready c"                   => :unknown_site("c")
  "sites a b\n1 cut a"                   => :bad_link("a")
  "sites a b\n1 cut a-"                  => :bad_link("a-")
  "sites a b\n1 cut a-a"                 => :bad_link("a-a")
  "sites a b\n1 cut a-b-a"               => :bad_link("a-b-a")
  "sites a b\n1 join a-c"                => :unknown_site("c")
  "sites a b\n1 load c ore"              => :unknown_site("c")
  "sites a\n1 load a \u{1b}[2J"          => :unprintable
  "sites pit yard\r20 heal\r"            => :unprintable
  "sites a b\n# A storm.\r1 cut a-b"     => :unprintable
  "sites a\n1 load a ore\r2 load a slag" => :unprintable
}

expect parse("# The pit.\nsites pit\n\n1 dig") fails Mistake { line_number: 4, .. }

// A line of each kind, but for a load, whose label is the rest of its line.
const sample_lines: List<Text> = [
  "# The pit.",
  "sites pit yard port",
  "0 cut pit-yard",
  "1 join pit-yard",
  "# A storm.",
  "2 only yard-port",
  "3 only",
  "4 heal",
  "5 tally port",
  "6 standby pit",
  "7 ready pit",
]

fn is_refused_or_read_as_sample(text: Str) -> Bool {
  sample = parse(sample_lines.join("\n"))
  plan = parse(text) catch _ { return true }
  plan == sample
}

type Remark = Text where not it.has('\n')

test "a remark at the end of a line never changes the plan" (remark: Remark) {
  var lines = copy sample_lines
  lines[each(0..sample_lines.size)] += each(" #", " # ", "\t#") + remark
  expect is_refused_or_read_as_sample(lines.join("\n"))
}

// The plan is cut short at that line, so that no later one can give the mistake away.
test "a comma is refused at its own line, anywhere but in a label or a comment" {
  at = each(0..sample_lines.size)
  var line = copy sample_lines[at]
  line.insert(each(0..=line.size), each(",", ", ", " , "))
  text = sample_lines[..at].join("\n") + if at == 0 { line } else { "\n{line}" }
  if not line.starts_with("#") {
    expect parse(text) fails Mistake { line_number, .. } and line_number == at + 1
  }
}

// These are all that Unicode counts as ending a line.
const line_ends: List<Text> = [
  "\n",
  "\r\n",
  "\r",
  "\u{b}",
  "\u{c}",
  "\u{85}",
  "\u{2028}",
  "\u{2029}",
]

test "no line is lost or taken for part of another, however it ends" {
  at = each(1..sample_lines.size)
  ending = line_ends[each(0..line_ends.size)]
  text = sample_lines[..at].join("\n") + ending + sample_lines[at..].join("\n")
  expect is_refused_or_read_as_sample(text)
}

test "every control character in a label is refused, but for a tab" {
  code = each(0..32)
  expect (problem_in("sites a\n1 load a iron{Char(u8(code))}ore") is none) == (code == 9)
}
