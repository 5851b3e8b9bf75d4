// Code moves from one build to the next, so call paths are compared without their code addresses.
import unicode

const hex_digits = ascii_set("0123456789abcdefABCDEF")

// Drops each offset, as in `load+0x1f`, and turns each bare address into `?`.
pub fn without_addresses(path: Str) -> Text {
  var result = "", rest = path, name_start = 0  // No name goes back past an offset.
  lower = path.lower_ascii()                    // So that 0X is found too.
  while lower[path.size - rest.size..].find_bytes("0x") is some(start) {
    end = rest.skip(start + 2, hex_digits)
    result.add(rest[..start])
    is_number =
      end > start + 2 and not (rest.decode_char(end) is some((next, _)) and is_in_name(next))
    if is_number and result.ends_with("+") {
      _ = result.pop()
      name_start = result.size
    } else if is_number and starts_word(result[name_start..]) {
      result.add("?")
    } else {
      result.add(rest[start..end])
    }

    rest = rest[end..]
  }

  result + rest
}

pub fn is_in_name(char: Char) -> Bool {
  unicode.is_letter(char)
    or char == '_'
    or unicode.category(char) is :decimal_number | :nonspacing_mark | :spacing_mark
}

// Otherwise the number is part of a name, as in `grid_0x10` or `Pool<0x10>`.
fn starts_word(preceding: Str) -> Bool {
  last = preceding.trim_suffix("<").last_bytes(4).char_list().last() else return true
  not is_in_name(last)
}

expect without_addresses("main+0x1f;load+0xAB") == "main;load"
expect without_addresses("0x4005d0;app(load+0x1f) [0x7f00]") == "?;app(load) [?]"
expect without_addresses("grid_0x10;Pool<0x10>;0x;0x1g") == "grid_0x10;Pool<0x10>;0x;0x1g"
expect without_addresses("operator++0x8;größe+0x8") == "operator+;größe"
expect without_addresses("app.so!0x12;app.so:0x34") == "app.so!?;app.so:?"
expect without_addresses("<0x4005d0>;<0x12>;load() <0x34>") == "<?>;<?>;load() <?>"
expect without_addresses("Maß<0x10>;größ0x10;0x10é;main→0x10") == "Maß<0x10>;größ0x10;0x10é;main→?"
expect without_addresses("load+0x1f<0x4005d0>") == "load<?>"
