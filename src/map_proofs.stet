// Why a flight's group is still there once more has been written around it.
part of map

proof fn one_more_flight(drawn: [u8], group: Html, flights: [Flight], done: Int, origin: Point) {
  require 0 <= done < flights.size, has_flights(drawn, flights[..done], origin)
  require is_group_of(group.text(), done, flights[done], origin)
  claim has_flights(drawn + group.text(), flights[..done + 1], origin)

  prove (drawn + group.text()).contains(group.text())
}

proof fn pieces_of_group(opening: [u8], first: [u8], second: [u8], third: [u8]) {
  spec group = opening + first + second + third + "</g>\n"
  claim group.contains(first) and group.contains(second)
  claim group.count_of('<')
    == opening.count_of('<') + first.count_of('<') + second.count_of('<') + third.count_of('<') + 1
}

proof fn start_of_a_piece(whole: [u8], piece: [u8], start: [u8]) {
  require whole.contains(piece), piece.starts_with(start)
  claim whole.contains(start)
}
