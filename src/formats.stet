// How figures, and the names from the field's file, are written on the sheet.
import ./reading { is_plain }

// Thousands are set off by spaces, since a comma is the decimal mark in Argentina.
pub spec fn in_thousands(value: Int) -> [u8] {
  claim is_plain(result)

  decimal_with_commas(value).map(byte => if byte == ',' { ' ' } else { byte })
}

pub fn grouped(value: Int) -> Text {
  claim result == in_thousands(value)

  value.with_commas().replace(",", " ")
}

pub fn counted(count: Int, one: Str, many: Str) -> Text {
  "{grouped(count)} {if count == 1 { one } else { many }}"
}

// The name, with a space for each control character, since XML forbids most of them.
pub fn printable(name: Str) -> Text {
  var shown = ""
  for char in name.chars {
    shown.push_char(
      if char.is_unsafe_to_print() or Int(char) is 0..=31 | 0xfffe | 0xffff { ' ' } else { char }
    )
  }

  shown
}

// The first `most` characters, and an ellipsis if there are more.
pub fn shortened(name: Str, most: Size) -> Text {
  size = name.char_list().first_items(most).sum(char => Int(char.utf8_size()))
  if size < name.size { "{name[..size]}…" } else { name }
}

expect grouped(1_234_567) == "1 234 567"
expect shortened(printable("Ombú\ngrande"), 6) == "Ombú g…" and shortened("Ombú", 4) == "Ombú"
