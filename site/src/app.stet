// A form that follows a bar through each planned cut on the shop's lathe.
import widgets/shortcuts { Command }
import widgets/toasts
import widgets/tooltips
import ./draft
import ./drawing/metal { Paints }
import ./planner/planner { Planner }

type Shortcut = undo | redo

const commands = [
  Command { id: Shortcut.undo, label: "Undo", keys: "mod+z" },
  Command { id: Shortcut.redo, label: "Redo", keys: "mod+shift+z" },
]

view Page() {
  var listener = shortcuts.Listener()

  <div
    on.keydown={match @listener.press(event, commands) {
      some(:undo) => draft.undo()
      some(:redo) => draft.redo()
      none => {}
    }}
  >
    <Paints/>
    <Planner/>
    <toasts.ToastList/>
    <tooltips.Tooltips/>
  </div>
}
