// Names as a person would list them.
pub fn listed(names: [Text], joiner: Str = "and") -> Text {
  last = names.last() else return "nobody"
  if names.size == 1 { last } else { "{names[..names.size - 1].join(", ")} {joiner} {last}" }
}

expect listed([]) == "nobody"
expect listed(["Ada"]) == "Ada"
expect listed(["Ada", "Bo", "Cleo"]) == "Ada, Bo and Cleo"
expect listed(["C–E", "E–G"], joiner: "or") == "C–E or E–G"
