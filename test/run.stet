// Types into the built program, and checks what it draws.
//
// Keep this to starting, a key or two and quitting. Test whole screens with a ui.Session.
import io
import ./driver { Grouper }

fn main() {
  io.save("in.csv", "neighborhood,type\n{"Ash,Rats\n".repeat(2)}{"Bay,Rats\n".repeat(7)}")
  var grouper = Grouper.start(10s)
  for (keys, awaited) in [("", "Threshold 5"), ("+", "Threshold 6"), ("s\re", "Exported")] {
    grouper.press(keys, 10s, text => text.contains(awaited))
  }

  grouper.end("q", 10s, 0)
  if not io.read_text("published.csv").contains(`"Ash + Bay","9","9"`) {
    panic("the export is wrong")
  }

  if not io.read_text("groups.json").contains("Ash + Bay") { panic("the groups weren't saved") }
}
