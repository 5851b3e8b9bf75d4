// Code moves from one build to the next, so call paths are compared without their code addresses.

const hex_digits = ascii_set("0123456789abcdefABCDEF")

// Drops each offset, as in `load+0x1f`, and turns each bare address into `?`.
pub fn without_addresses(path: Str) -> Text {
  var result = "", rest = path
  while rest.find_bytes("0x") is some(start) {
    end = rest.skip(start + 2, hex_digits)
    result.add(rest[..start])
    is_number = end > start + 2 and not (rest.get(end) is some(next) and is_in_name(next))
    if is_number and result.ends_with("+") {
      _ = result.pop()
    } else if is_number and starts_word(result) {
      result.add("?")
    } else {
      result.add(rest[start..end])
    }

    rest = rest[end..]
  }

  result + rest
}

fn is_in_name(byte: u8) -> Bool { byte.is_letter() or byte.is_digit() or byte == '_' }

// Otherwise the number is part of a name, as in `grid_0x10` or `Pool<0x10>`.
fn starts_word(preceding: Str) -> Bool {
  last = preceding.trim_suffix("<").bytes.last() else return true
  not is_in_name(last)
}

expect without_addresses("main+0x1f;load+0xAB") == "main;load"
expect without_addresses("0x4005d0;app(load+0x1f) [0x7f00]") == "?;app(load) [?]"
expect without_addresses("grid_0x10;Pool<0x10>;0x;0x1g") == "grid_0x10;Pool<0x10>;0x;0x1g"
expect without_addresses("operator++0x8;größe+0x8") == "operator+;größe"
expect without_addresses("app.so!0x12;app.so:0x34") == "app.so!?;app.so:?"
expect without_addresses("<0x4005d0>;<0x12>;load() <0x34>") == "<?>;<?>;load() <?>"
expect without_addresses("Maß<0x10>;größ0x10;0x10é;main→0x10") == "Maß<0x10>;größ0x10;0x10é;main→?"
expect without_addresses("load+0x1f<0x4005d0>") == "load<?>"
