// The things that both a button and a key can do.
import widgets/shortcuts { Command, Keys }
import ./arranging
import ./figure { Figure }
import ./hand
import ./peek
import ./rolling
import ./studio

pub table Action | label: Str               | keys: Str {
  draw           | "Draw"                   | "b"
  erase          | "Erase"                  | "e"
  arrange        | "Arrange"                | "a"
  join           | "Join"                   | "j"
  undo           | "Undo"                   | "mod+z"
  redo           | "Redo"                   | "mod+shift+z"
  clear          | "New sheet"              | "n"
  peek           | "Side view"              | "s"
  roll           | "Roll or pause the ball" | "p"
  abandon        | "Abandon a stroke, or let go" | "escape"
}

pub const commands: List<Command<Action>> = Action.all.map(id => Command {
  id,
  label: id.label,
  keys: Keys.of(id.keys) else panic("that isn't a shortcut"),
})

// Any command ends the gesture that's under way, since it may change what that was working on.
pub fn run(id: Action) {
  hand.abandon()
  match id {
    :draw => hand.pick_up(:brush)
    :erase => hand.pick_up(:eraser)
    :arrange => hand.pick_up(:arranger)
    :join => hand.pick_up(:joiner)
    :undo if arranging.is_holding => arranging.let_go()
    :undo => studio.undo()
    :redo => {
      arranging.let_go()
      studio.redo()
    }
    :clear => start_on(Figure())
    :peek => peek.toggle()
    :roll => rolling.toggle()
    :abandon => arranging.let_go()
  }
}

pub fn start_on(figure: Figure) {
  studio.open(figure)
  hand.pick_up(:brush)
}
