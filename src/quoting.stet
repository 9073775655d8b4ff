// Writes names so that they can't pass for a report's own words.

// Quotes a name that could break its line, end early at a colon or a quote, or read as two winners.
pub fn write_name(name: Str) -> Text {
  claim not result.bytes.has('\n') and not result.bytes.has('\r')

  has_mark = name.bytes.any(c => c is '\n' | '\r' | '"' | ':')
  if not has_mark and not " {name} ".contains(" and ") { return name }

  var quoted = "\""
  for c in name.chars {
    match c {
      '\n' => quoted.add(`\n`)
      '\r' => quoted.add(`\r`)
      '"' => quoted.add(`\"`)
      '\\' => quoted.add(`\\`)
      else => quoted.push_char(c)
    }
  }

  quoted + "\""
}
