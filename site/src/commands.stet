// The things that both a button and a key can do.
import widgets/shortcuts { Command, Keys }
import ./arranging
import ./figure { Figure }
import ./hand
import ./peek
import ./rolling
import ./studio

pub table Action | label: Str                    | keys: Str {
  draw           | "Draw"                        | "b"
  erase          | "Erase"                       | "e"
  arrange        | "Arrange"                     | "a"
  join           | "Join"                        | "j"
  undo           | "Undo"                        | "mod+z"
  redo           | "Redo"                        | "mod+shift+z"
  clear          | "New sheet"                   | "n"
  peek           | "Side view"                   | "s"
  roll           | "Roll or pause the ball"      | "p"
  abandon        | "Abandon a stroke, or let go" | "escape"
  pick_all       | "Pick all"                    | "mod+a"
  turn           | "Turn"                        | "t"
  mirror         | "Mirror"                      | "m"
  duplicate      | "Copy"                        | "c"
  remove         | "Remove"                      | "delete"
  put_down       | "Put down"                    | "enter"
}

pub const commands: List<Command<Action>> = Action.all.map(id => Command {
  id,
  label: id.label,
  keys: Keys.of(id.keys) else panic("that isn't a shortcut"),
})

// Enter is left to the sheet, or it couldn't press a button. A Mac's Delete key is Backspace.
pub live listened_for = (
  commands + [Command { id: :remove, label: "Remove", keys: "backspace" }]
).filter(command => command.id != :put_down and is_available(command.id))

pub fn is_available(id: Action) -> Bool {
  match id {
    :pick_all => hand.tool == :arranger and not peek.is_on and not studio.figure.is_empty()
    :turn | :mirror | :duplicate | :remove | :put_down => arranging.is_holding
    else => true
  }
}

// Any command ends the gesture that's under way, since it may change what that was working on.
pub fn run(id: Action) {
  hand.abandon()
  match id {
    :draw => hand.choose_tool(:brush)
    :erase => hand.choose_tool(:eraser)
    :arrange => hand.choose_tool(:arranger)
    :join => hand.choose_tool(:joiner)
    :undo if arranging.is_holding => arranging.let_go()
    :undo => studio.undo()
    :redo => {
      arranging.let_go()
      studio.redo()
    }
    :clear => start_on(Figure())
    :peek => {
      arranging.finish()
      peek.toggle()
    }
    :roll => rolling.toggle()
    :abandon => arranging.let_go()
    :pick_all => {
      arranging.pick_all()
      Window.focus("sheet")
    }
    :turn => arranging.move(:turn)
    :mirror => arranging.move(:mirror)
    :duplicate => arranging.put_down_a_copy()
    :remove => arranging.remove()
    :put_down => arranging.put_down()
  }
}

pub fn start_on(figure: Figure) {
  arranging.finish()
  studio.open(figure)
  hand.choose_tool(:brush)
}
