// The things that both a button and a key can do.
import widgets/shortcuts { Command, Keys }
import ./figure { Figure }
import ./hand
import ./peek
import ./rolling
import ./studio

pub table Action | label: Str               | keys: Str {
  draw           | "Draw"                   | "b"
  erase          | "Erase"                  | "e"
  join           | "Join"                   | "j"
  undo           | "Undo"                   | "mod+z"
  redo           | "Redo"                   | "mod+shift+z"
  clear          | "New sheet"              | "n"
  peek           | "Side view"              | "s"
  roll           | "Roll or pause the ball" | "p"
  abandon        | "Abandon a stroke"       | "escape"
}

pub const commands: List<Command<Action>> = Action.all.map(id => Command {
  id,
  label: id.label,
  keys: Keys.of(id.keys) else panic("that isn't a shortcut"),
})

// Any command ends the gesture that's under way, since it may change what that was working on.
pub fn run(id: Action) {
  hand.abandon()
  match id {
    :draw => hand.pick_up(:brush)
    :erase => hand.pick_up(:eraser)
    :join => hand.pick_up(:joiner)
    :undo => studio.undo()
    :redo => studio.redo()
    :clear => start_on(Figure())
    :peek => peek.toggle()
    :roll => rolling.toggle()
    :abandon => {}
  }
}

pub fn start_on(figure: Figure) {
  studio.open(figure)
  hand.pick_up(:brush)
}
