// These build a call path from parts whose meaning is known, so they share no rule with the code.

// A letter, a digit or a mark, from several scripts and of each size in UTF-8.
const name_endings = ["a", "Z", "7", "_", "ß", "e\u{301}", "я", "池", "की", "٣", "𝑥"]
const separators = [";", " ", "|", " <- ", "→", "\u{a0}"]

fn frames(name: Str, number: Str) -> List<Text> {
  [name, "{name}{number}", "{name}<{number}>", "{number}{name}"]
}

test "a number in a name is kept, in any script" {
  name = "x" + name_endings[each(0..name_endings.size)]
  path = ["main", frames(name, each("0x10", "0X10"))[each(0..4)]].join(
    separators[each(0..separators.size)]
  )
  expect without_addresses(path) == path
}

// Each @ stands for an address.
const address_forms = ["@", "+@", "<@>", "[@]", "(@)", "!@", ":@"]

test "no address is kept, whatever comes before it" {
  name = name_endings[each(0..name_endings.size)]
  before = each("", "{name}{separators[each(0..separators.size)]}", "{name}+@", "{name} @")
  form = address_forms[each(Int(before.ends_with("@"))..address_forms.size)]
  address = each("0x4005d0", "0X4005d0")
  expect not without_addresses("{before}{form}".replace("@", address)).contains("4005d0")
}
