// Why a flight's group is still there once more has been written around it.
part of map

pub proof fn flights_carry_over(
  head: [u8],
  piece: [u8],
  tail: [u8],
  flights: [Flight],
  origin: Point,
) {
  require has_flights(piece, flights, origin)
  claim has_flights(head + piece + tail, flights, origin)

  whole = head + piece + tail
  middle_piece(head, piece, tail)
  prove every group: Html {
    if piece.contains(group.text()) { whole.contains(group.text()) }
  } by {
    piece_of_a_piece(whole, piece, group.text())
  }
}

proof fn one_more_flight(drawn: [u8], group: Html, flights: [Flight], done: Int, origin: Point) {
  require 0 <= done < flights.size, has_flights(drawn, flights[..done], origin)
  require is_group_of(group.text(), done, flights[done], origin)
  claim has_flights(drawn + group.text(), flights[..done + 1], origin)

  flights_carry_over([], drawn, group.text(), flights[..done], origin)
  prove (drawn + group.text()).contains(group.text())
}

proof fn pieces_of_group(opening: [u8], first: [u8], second: [u8], third: [u8]) {
  spec group = opening + first + second + third + "</g>\n"
  claim group.contains(first) and group.contains(second)
  claim group.count_of('<')
    == opening.count_of('<') + first.count_of('<') + second.count_of('<') + third.count_of('<') + 1

  middle_piece(opening, first, second + third + "</g>\n")
  middle_piece(opening + first, second, third + "</g>\n")
}

proof fn middle_piece(head: [u8], piece: [u8], tail: [u8]) {
  claim (head + piece + tail).contains(piece)
}

proof fn start_of_a_piece(whole: [u8], piece: [u8], start: [u8]) {
  require whole.contains(piece), piece.starts_with(start)
  claim whole.contains(start)

  prove appears_at(piece, start, 0)

  piece_of_a_piece(whole, piece, start)
}

proof fn piece_of_a_piece(whole: [u8], piece: [u8], inner: [u8]) {
  require whole.contains(piece), piece.contains(inner)
  claim whole.contains(inner)

  prove every i in 0..=whole.size {
    every j in 0..=piece.size {
      if appears_at(whole, piece, i) and appears_at(piece, inner, j) {
        appears_at(whole, inner, i + j)
      }
    }
  }
}
