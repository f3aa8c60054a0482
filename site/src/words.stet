// Names as a person would list them.
pub fn listed(names: [Text]) -> Text {
  last = names.last() else return "nobody"
  if names.size == 1 { last } else { "{names[..names.size - 1].join(", ")} and {last}" }
}

expect listed([]) == "nobody"
expect listed(["Ada"]) == "Ada"
expect listed(["Ada", "Bo", "Cleo"]) == "Ada, Bo and Cleo"
