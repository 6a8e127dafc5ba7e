// Prints an editor's shortcuts for three keyboards, with what goes wrong on each.

import unicode
import ../layouts
import ../platforms
import ../shortcuts { Binding, Keyboard, Layout }

fn editor_bindings() -> List<Binding> {
  var bindings: List<Binding> = [
    Binding.parse("Undo", "Primary+Z"),
    Binding.parse("Comment", "Primary+/"),
    Binding.parse("Numbered list", "Primary+Shift+7"),
    Binding.parse("Indent", "Primary+]"),
    Binding.parse("Zoom in", "Primary++"),
    // This one goes by position: it's the key left of 1, whatever that types.
    Binding.parse("Console", "Ctrl+Backquote"),
  ]

  for digit in 1..=9 { bindings.push(Binding.parse("Go to tab", "Alt+{digit}")) }
  for way in ["Up", "Down", "Left", "Right"] {
    bindings.push(Binding.parse("Move pane", "Primary+Alt+Arrow{way}"))
  }

  bindings
}

fn print_sheet(title: Str, keyboard: Keyboard) {
  sheet = keyboard.sheet(editor_bindings())
  var lines: List<List<Text>> = [[title, "Menu", "Help page", "Screen reader"]]
  for row in sheet.rows {
    label = row.label else continue  // Its bindings are listed below, as unreachable.
    lines.push(["  {row.command}", label.symbols, label.words, label.spoken])
  }

  Console.print(unicode.format_table(lines, [:left, :left, :left, :left]).trim_end())
  for entry in sheet.unreachable {
    binding = entry.binding
    Console.print("  Unreachable: {binding.command} ({binding.shortcut}), as {entry.obstacle}")
  }

  for clash in sheet.clashes {
    commands = clash.bindings.map(binding => binding.command).join(" and ")
    Console.print("  Clash: {clash.label.words} is {commands}")
  }

  Console.print("")
}

fn main() {
  print_sheet("US Mac", Keyboard(Layout.parse(layouts.us), platforms.mac()))
  print_sheet("German Windows", Keyboard(Layout.parse(layouts.german), platforms.windows()))
  print_sheet("French Linux", Keyboard(Layout.parse(layouts.french), platforms.linux()))
}
