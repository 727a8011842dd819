// Reads one line of a town or a proposal. It knows the syntax, but not what the names refer to.
import ./curve { Capacity, Minutes, Power }

pub type Trips = Int where it >= 0

pub type Statement =
  | road(Road)
  | change(Stretch, Settings)
  | close(Stretch)
  | open(Stretch)
  | ban(Turn)
  | allow(Turn)
  | through(at: Text, is_banned: Bool)
  | u_turns(at: Text?, is_banned: Bool)  // With no place, it covers them all.
  | junction(at: Text, Settings)
  | trips(from: Text, to: Text, count: Trips)

pub data Road { name: Text, from: Text, to: Text, is_two_way: Bool, settings: Settings }

// A whole road, or just the direction that starts at `from`.
pub data Stretch { road: Text, from: Text? = none }

pub data Turn { road: Text, onto: Text, at: Text }

pub data Settings {
  minutes: Minutes? = none,
  capacity: Capacity? = none,
  delay: Minutes? = none,
  power: Power? = none,
}

pub data Mistake { message: Text }

table Keyword | form: Str {
  road        | "road NAME PLACE -> PLACE minutes NUMBER capacity NUMBER, or <-> for both ways"
  change      | "change ROAD [from PLACE], and then a new minutes, capacity, delay or power"
  close       | "close ROAD [from PLACE]"
  open        | "open ROAD [from PLACE]"
  ban         | "ban ROAD onto ROAD at PLACE, ban through at PLACE, or ban u-turns [at PLACE]"
  allow       | "allow ROAD onto ROAD at PLACE, allow through at PLACE, or allow u-turns [at PLACE]"
  trips       | "trips PLACE -> PLACE COUNT"
  junction    | "junction PLACE minutes NUMBER capacity NUMBER"
}

table Setting | range: Str {
  minutes     | "a number from 0 to 1000000"
  capacity    | "a number from 1 to 1000000000"
  delay       | "a number from 0 to 1000000"
  power       | "a whole number from 1 to 10"
}

// Returns none for a blank line or a comment.
pub fn parse(line: Str) -> Statement? {
  // What follows one of these may look like a new line, but a comment would run on through it.
  if line.trim().chars.any(is_line_break) {
    fail Mistake { message: "a line has to end with LF or CR LF, and no other line break" }
  }

  words = split_words(line)
  first = try words.first()
  keyword = Keyword.from_name(first) else {
    keywords = Keyword.all.map(known => known.name).join(", ")
    fail Mistake { message: "\"{first}\" isn't one of: {keywords}" }
  }

  parse_rest(keyword, words[1..]) else fail Mistake { message: "expected {keyword.form}" }
}

fn is_line_break(c: Char) -> Bool {
  c is '\n' | '\r' | '\u{b}' | '\u{c}' | '\u{85}' | '\u{2028}' | '\u{2029}'
}

// Returns none if the words don't have the keyword's form.
fn parse_rest(keyword: Keyword, words: [Str]) -> Statement? {
  match keyword {
    :road => {
      [name, from, arrow, to, ..] = words else return none
      if arrow != "->" and arrow != "<->" { return none }
      :road(Road {
        name,
        from,
        to,
        is_two_way: arrow == "<->",
        settings: parse_settings(words[4..]),
      })
    }
    :change => {
      stretch_size = if words.size > 1 and words[1] == "from" { 3 } else { 1 }
      if words.size <= stretch_size { return none }
      :change(try parse_stretch(words[..stretch_size]), parse_settings(words[stretch_size..]))
    }
    :close => :close(try parse_stretch(words))
    :open => :open(try parse_stretch(words))
    :ban => parse_ban(words, is_banned: true)
    :allow => parse_ban(words, is_banned: false)
    :trips => {
      [from, "->", to, count] = words else return none
      :trips(from, to, parse_trips(count))
    }
    :junction => {
      [at, ..] = words else return none
      :junction(at, parse_settings(words[1..]))
    }
  }
}

fn parse_stretch(words: [Str]) -> Stretch? {
  match words {
    [road] => Stretch { road }
    [road, "from", from] => Stretch { road, from }
    else => none
  }
}

// Only a single turn has five words, so its roads may have any names.
fn parse_ban(words: [Str], is_banned: Bool) -> Statement? {
  match words {
    [road, "onto", onto, "at", at] => {
      turn = Turn { road, onto, at }
      if is_banned { :ban(turn) } else { :allow(turn) }
    }
    ["through", "at", at] => :through(at, is_banned)
    ["u-turns", "at", at] => :u_turns(at, is_banned)
    ["u-turns"] => :u_turns(none, is_banned)
    else => none
  }
}

fn parse_trips(word: Str) -> Trips {
  if word.to_int() is some(count) and count >= 0 { return count }
  fail Mistake {
    message: "trips must be a whole number from 0 to {Int.max_value()}, not \"{word}\"",
  }
}

fn parse_settings(words: [Str]) -> Settings {
  var settings = Settings {}, seen = List<Setting>()
  for pair in words.chunks(2) {
    setting = Setting.from_name(pair[0])
      else fail Mistake { message: "expected minutes, capacity, delay or power, not \"{pair[0]}\"" }
    if seen.has(setting) { fail Mistake { message: "{setting.name} is given twice" } }
    seen.push(setting)
    [_, word] = pair else fail setting.out_of_range()
    settings = settings.changed(setting, word) else fail setting.out_of_range()
  }

  settings
}

// Returns none if the word isn't a number in the setting's range.
fn Settings.changed(self, setting: Setting, word: Str) -> Settings? {
  match setting {
    :minutes => Settings { ..self, minutes: try Minutes.of(try word.to_float()) }
    :capacity => Settings { ..self, capacity: try Capacity.of(try word.to_float()) }
    :delay => Settings { ..self, delay: try Minutes.of(try word.to_float()) }
    :power => Settings { ..self, power: try Power.of(try word.to_int()) }
  }
}

fn Setting.out_of_range(self) -> Mistake { Mistake { message: "{@name} must be {@range}" } }

const spaces = ascii_set(" \t")

// Spaces separate words, except inside double quotes. A word that starts with # begins a comment.
fn split_words(line: Str) -> List<Str> {
  var words = List<Str>(), rest = line.trim()
  while not rest.is_empty() and not rest.starts_with("#") {
    (word, after) = cut_word(rest)
    if word.chars.any(c => c.is_unsafe_to_print() or c == '\t') {
      fail Mistake { message: "a word has a control character in it" }
    }

    words.push(word)
    rest = after.trim_start()
  }

  words
}

fn cut_word(text: Str) -> (Str, Str) {
  quoted = text.strip_prefix(`"`) else {
    end = text.find_in(spaces) else text.size
    return (text[..end], text[end..])
  }

  (word, some(after)) = quoted.cut('"') else fail Mistake { message: "a quote isn't closed" }
  if word.is_blank() { fail Mistake { message: "a name is blank" } }
  (word, after)
}
