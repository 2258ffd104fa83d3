// Reads the command's input: the sites, and what happens to their links and when.
import ./network { Link, LinkChange }
import ./quorum { SiteId }

pub type Action =
  | change_links(LinkChange)
  | load(site: SiteId, label: Text)
  | tally(site: SiteId)
  | standby(site: SiteId)
  | ready(site: SiteId)

pub data Step { tick: Size, action: Action }

// The steps are in order of time.
pub data Plan { names: List<Text>, steps: List<Step> }

pub type Problem =
  | no_sites
  | dash_in_name(Text)
  | comma_in_name(Text)
  | comment_among_names
  | repeated_name(Text)
  | bad_tick(Text)
  | out_of_order
  | bad_action
  | bad_link(Text)
  | unknown_site(Text)
  | unprintable

pub data Mistake { line_number: Int, problem: Problem }

pub fn Problem.message(self) -> Text {
  match self {
    :no_sites => "expected 'sites' and at least one name"
    :dash_in_name(name) => "a site's name can't contain '-', but '{name}' does"
    :comma_in_name(name) => "a site's name can't contain ',', but '{name}' does"
    :comment_among_names =>
      "a site's name can't start with '#', and a comment needs a line of its own"
    :repeated_name(name) => "'{name}' is listed twice"
    :bad_tick(word) => "expected a tick from 0 to 2^56, but found '{word}'"
    :out_of_order => "this tick is earlier than the one above it"
    :bad_action => "expected 'cut LINKS', 'join LINKS', 'only LINKS', 'heal', 'load SITE LABEL', "
      + "'tally SITE', 'standby SITE' or 'ready SITE'"
    :bad_link(word) => "expected a link between two sites, as in pit-port, but found '{word}'"
    :unknown_site(name) => "there's no site named '{name}'"
    :unprintable => "this line has a control character"
  }
}

pub fn parse(text: Str) -> Plan {
  var plan = Plan { names: [], steps: [] }
  for index, line in text.lines() {
    plan.add_line(line) catch problem { fail Mistake { line_number: index + 1, problem } }
  }

  if plan.names.is_empty() { fail Mistake { line_number: 1, problem: :no_sites } }
  plan
}

fn Plan.add_line(edit self, line: Str) {
  // Names and labels are printed as they are. And an editor may show such a character as the end
  // of a line, so even in a comment it could hide a step.
  if line.trim().char_list().any(c => c != '\t' and c.is_unsafe_to_print()) {
    fail Problem.unprintable
  }

  words = line.words().list()
  if words.is_empty() or words[0].starts_with("#") { return }
  if @names.is_empty() { @add_sites(words) } else { @add_step(words[0], words[1..]) }
}

fn Plan.add_sites(edit self, words: [Str]) {
  ["sites", _, ..] = words else fail Problem.no_sites
  for name in words[1..] {
    if name.starts_with("#") { fail Problem.comment_among_names }
    if name.has('-') { fail Problem.dash_in_name(name) }
    if name.has(',') { fail Problem.comma_in_name(name) }
    if @names.has(name) { fail Problem.repeated_name(name) }
    @names.push(name)
  }
}

fn Plan.add_step(edit self, time: Str, words: [Str]) {
  tick = parse_tick(time) else fail Problem.bad_tick(time)
  if @steps.last() is some(last) and tick < last.tick { fail Problem.out_of_order }

  action: Action = match words {
    ["cut", _, ..] => :change_links(:cut(@links(words[1..])))
    ["join", _, ..] => :change_links(:join(@links(words[1..])))
    ["only", ..] => :change_links(:only(@links(words[1..])))
    ["heal"] => :change_links(:heal)
    ["load", name, _, ..] => :load(@site(name), words[2..].join(" "))
    ["tally", name] => :tally(@site(name))
    ["standby", name] => :standby(@site(name))
    ["ready", name] => :ready(@site(name))
    else => fail Problem.bad_action
  }

  @steps.push(Step { tick, action })
}

fn parse_tick(word: Str) -> Size? { Size.of(try word.parse_digits(10)) }

fn Plan.links(self, words: [Str]) -> List<Link> { words.map(word => @link(word)) }

fn Plan.link(self, word: Str) -> Link {
  [a, b] = word.split('-').list() else fail Problem.bad_link(word)
  if a == b or a.is_empty() or b.is_empty() { fail Problem.bad_link(word) }
  (@site(a), @site(b))
}

fn Plan.site(self, name: Str) -> SiteId {
  @names.find_where(known => known == name) else fail Problem.unknown_site(name)
}
