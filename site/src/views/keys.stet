// The page's shortcuts, and drawing without a pointer.
import vectors { vec2 }
import widgets/shortcuts { Command }
import ../sheet { Point }
import ../sketch { Dot }
import ../state/hand { Tool }
import ../state/naming
import ../state/studio

type Shortcut = pick_up(Tool) | undo | redo | interrupt

live commands = Tool.all.map(tool => Command {
  id: Shortcut.pick_up(tool),
  label: tool.label,
  keys: tool.keys,
})
  + [
    Command { id: Shortcut.undo, label: "Undo", keys: "mod+z" },
    Command { id: Shortcut.redo, label: "Redo", keys: "mod+shift+z" },
    Command { id: Shortcut.interrupt, label: "Drop this stroke", keys: "escape" },
  ]

var listener = shortcuts.Listener()

pub fn press_on_page(event: KeyEvent) {
  shortcut = @listener.press(event, @commands) else return
  match shortcut {
    // A letter that comes just before the name's box does is meant for the name.
    :pick_up(tool) => if not naming.is_opening { hand.pick_up(tool) }
    :undo => studio.step_back()
    :redo => studio.step_forward()
    :interrupt => hand.interrupt()
  }
}

// Where the next key will act.
pub live pen_point = Dot.near(hand.position else vec2(sheet.width, sheet.height) / 2.0).point()

pub const map_hint = "The arrows move the pen, finely with Shift, and Space presses or lifts it."

// The arrows move the hand, and Space or Enter presses it or lifts it.
pub fn press_on_map(event: KeyEvent) {
  if event.ctrl or event.meta or event.alt { return }
  here = @pen_point
  nudge = if event.shift { 1.0 } else { 12.0 }
  match event.key {
    "ArrowLeft" => hand.move_to(:keys, here - vec2(nudge, 0.0))
    "ArrowRight" => hand.move_to(:keys, here + vec2(nudge, 0.0))
    "ArrowUp" => hand.move_to(:keys, here - vec2(0.0, nudge))
    "ArrowDown" => hand.move_to(:keys, here + vec2(0.0, nudge))
    " " | "Enter" if event.repeat => {}
    " " | "Enter" => if hand.holder == :keys { hand.lift(:keys) } else { hand.press(:keys, here) }
    else => return
  }

  event.prevent_default()
}
