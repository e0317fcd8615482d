// What a person reads on a piece of SVG, for the claims about what the sheet says.

type State = in_tag | between_tags | in_text

// The source ends outside any tag, and these are all of its texts, in order and one on each line.
pub spec fn reads_as(source: [u8], lines: [u8]) -> Bool {
  opaque
  state_after(source) is :between_tags and wording(source) == lines
}

spec fn wording(source: [u8]) -> [u8] {
  last = source.last() else return []
  earlier = source[..source.size - 1]
  if state_after(source) is :in_text { return wording(earlier) + [last] }
  if state_after(earlier) is :in_text { wording(earlier) + ['\n'] } else { wording(earlier) }
}

spec fn state_after(source: [u8]) -> State {
  last = source.last() else return :between_tags
  state = state_after(source[..source.size - 1])
  if last == '<' { return :in_tag }
  if state is :in_tag {
    return if last == '>' { :between_tags } else { :in_tag }
  }

  if last == '\n' { state } else { :in_text }
}

// A text of one line, with nothing that has to be escaped.
pub spec fn is_plain(text: [u8]) -> Bool {
  text.size > 0 and every byte in text { byte is not '<' | '>' | '&' | '"' | '\'' | '\r' | '\n' }
}

pub proof fn one_after_another(first: [u8], first_lines: [u8], second: [u8], second_lines: [u8]) {
  require reads_as(first, first_lines), reads_as(second, second_lines)
  claim reads_as(first + second, first_lines + second_lines)

  starts_afresh(first, second)
}

// Neither a group's own tags nor a shape in it add anything to read.
pub proof fn in_group(opening: [u8], shape: [u8], texts: [u8], lines: [u8]) {
  require opening.starts_with("<"), opening.ends_with(">"), opening.count_of('>') == 1
  require reads_as(shape, []), reads_as(texts, lines)
  claim reads_as(opening + shape + texts + "</g>", lines)

  lone_tag(opening)
  one_after_another(opening, [], shape, [])
  one_after_another(opening + shape, [], texts, lines)
  one_after_another(opening + shape + texts, lines, "</g>", [])
}

pub proof fn lone_tag(source: [u8]) {
  require source.starts_with("<"), source.count_of('>') == 1
  require source.ends_with(">") or source.ends_with(">\n")
  claim reads_as(source, [])

  close = if source.ends_with(">") { source.size - 1 } else { source.size - 2 }
  whole_tag(source[..close + 1])
}

pub proof fn text_element(source: [u8], content: [u8]) {
  require is_plain(content), source.starts_with("<"), source.count_of('>') == 2
  require source.ends_with(['>'] + content + "</text>\n")
  claim reads_as(source, content + ['\n'])

  end = source.size - "</text>\n".size
  start = end - content.size
  prove source[..start - 1].count_of('>') == 0
  whole_tag(source[..start])
  plain_text(content)
  closing_tag(content, "/text")
  starts_afresh(source[..start], content + ['<'] + "/text" + ['>'] + ['\n'])
}

proof fn starts_afresh(first: [u8], second: [u8]) {
  require state_after(first) is :between_tags
  claim state_after(first + second) == state_after(second)
    and wording(first + second) == wording(first) + wording(second)
}

proof fn whole_tag(source: [u8]) {
  require source.starts_with("<"), source.ends_with(">"), not source[..source.size - 1].has('>')
  claim reads_as(source, [])

  open_tag(source[..source.size - 1])
}

proof fn open_tag(source: [u8]) {
  require source.starts_with("<"), not source.has('>')
  claim state_after(source) is :in_tag and wording(source) == []

  if source.size > 1 { open_tag(source[..source.size - 1]) }
}

proof fn plain_text(text: [u8]) {
  require is_plain(text)
  claim state_after(text) is :in_text and wording(text) == text

  if text.size > 1 { plain_text(text[..text.size - 1]) }
}

proof fn closing_tag(source: [u8], name: [u8]) {
  require state_after(source) is :in_text, not name.has('>')
  claim state_after(source + ['<'] + name) is :in_tag
    and wording(source + ['<'] + name) == wording(source) + ['\n']

  if name.size > 0 { closing_tag(source, name[..name.size - 1]) }
}
