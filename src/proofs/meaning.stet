// Why a closure or a ban lasts until a line lifts it.
part of meaning

proof fn stays_closed(lines: [Statement], at: Size, way: Way) {
  require at < lines.size
  claim if lines[at] is :close(closed) and is_in_stretch(way, closed) {
    is_closed(lines, way)
      or any later in lines[at..] { later is :open(opened) and is_in_stretch(way, opened) }
  }

  if at < lines.size - 1 { stays_closed(lines[..lines.size - 1], at, way) }
}

proof fn stays_banned(lines: [Statement], at: Size, way: Way, onto: Way) {
  require at < lines.size
  claim if lines[at] is :ban(banned) and is_turn(way, onto, banned) {
    is_banned(lines, way, onto)
      or any later in lines[at..] { later is :allow(allowed) and is_turn(way, onto, allowed) }
  }

  if at < lines.size - 1 { stays_banned(lines[..lines.size - 1], at, way, onto) }
}
