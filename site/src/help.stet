// The key to the picture, and the keyboard's shortcuts.
import widgets/dialog
import widgets/shortcuts { Command }
import ./controls { Pace }
import ./requests
import ./rewind
import ./rules/navigator { Order }
import ./tools { Tool }
import ./viewpoint

type Shortcut =
  | use_tool(Tool)
  | give_order(Order)
  | toggle_pace(Pace)
  | toggle_bridges
  | watch_rescue
  | toggle_logbook
  | explain

fn Shortcut.label(self) -> Str {
  match self {
    :use_tool(tool) => tool.label
    :give_order(order) => order.label
    :toggle_pace(pace) => pace.label
    :toggle_bridges => "Hidden bridges"
    :watch_rescue => "Watch a rescue"
    :toggle_logbook => "Logbook"
    :explain => "Help"
  }
}

fn command(keys: shortcuts.Keys, id: Shortcut) -> Command<Shortcut> {
  Command { id, label: id.label(), keys }
}

const commands: List<Command<Shortcut>> = [
  command("l", :use_tool(:look)),
  command("w", :use_tool(:warm)),
  command("s", :use_tool(:snow)),
  command("d", :use_tool(:ladder)),
  command("u", :give_order(:usual)),
  command("c", :give_order(:careful)),
  command("h", :give_order(:hurry)),
  command("b", :toggle_bridges),
  command("r", :watch_rescue),
  command("p", :toggle_pace(:paused)),
  command("f", :toggle_pace(:fast)),
  command("o", :toggle_logbook),
  command("?", :explain),
]

var listener = shortcuts.Listener()
var is_open = false

pub fn open() { @is_open = true }

pub fn press(key: KeyEvent) {
  shortcut = @listener.press(key, commands) else return
  match shortcut {
    :use_tool(tool) => controls.set_tool(tool)
    :give_order(order) => requests.add(:order(order))
    :toggle_pace(pace) => controls.set_pace(if controls.pace == pace { :playing } else { pace })
    :toggle_bridges => controls.toggle_bridges()
    :watch_rescue => viewpoint.watch_rescue()
    :toggle_logbook => rewind.toggle()
    :explain => open()
  }
}

pub view Help(next_glacier: Int) {
  if @is_open {
    <dialog.Dialog class="help" aria-label="Help" on.close={@is_open = false}>
      // Otherwise the focus goes to the footer, and a low window opens scrolled to the end.
      <h2 tabindex="-1" autofocus>"Footprints Over Blue Ice"</h2>
      <p>
        "Roped parties ferry packs from the depots in the west to the high camps in the east. "
        "Probing fresh snow is slow, so they prefer a recent track. But every crossing wears the "
        "hidden bridge beneath it, and they know nothing of a crack until someone finds it."
      </p>
      <Legend/>
      <shortcuts.Sheet commands={commands}/>
      <p>
        "Tab to the glacier, and the arrows move the view, + and - zoom, and Enter uses the tool in "
        "the middle."
      </p>
      <OrdersGuide/>
      <LogbookGuide/>
      <footer>
        <a class="button" href="?glacier={next_glacier}">"Another glacier"</a>
        <button class="primary" on.click={@is_open = false}>"Close"</button>
      </footer>
    </dialog.Dialog>
  }
}

view Legend() {
  <ul class="key">
    <li><b class="bold">"Bold parties"</b>" trust any track that they can see."</li>
    <li><b class="steady">"Steady parties"</b>" probe a track once it's half faded."</li>
    <li><b class="wary">"Wary parties"</b>" probe all but the very freshest."</li>
    <li><b class="scout">"Scouts"</b>" break new trails of their own."</li>
    <li><b class="wand">"A yellow wand"</b>" marks snow that a probe found too weak."</li>
    <li><b class="flag">"A red flag"</b>" marks a fall."</li>
  </ul>
}

view OrdersGuide() {
  <h3>"Orders"</h3>
  <p>
    "Under Usual, each party goes by its own temper. Careful makes every party as slow to trust a "
    "track as a wary one, and Hurry as quick as a bold one. Untracked or flagged snow is always "
    "probed. An order counts from each party's next step, and stands until you change it."
  </p>
}

view LogbookGuide() {
  <h3>"The logbook"</h3>
  <p>
    "It has the last three minutes: a bar for the packs delivered in each ten seconds, a red mark "
    "for each second with a fall, and a mark wherever you used Warm, Snow or Ladder, or changed "
    "the order. Pick a second to go back to it, or a red mark to watch that fall. Play repeats what "
    "happened, and Now returns to the present."
  </p>
  <p>
    "Using a tool in the past, or pressing Try again, begins a new try from that moment, and so "
    "does changing the order. The try that you left stays as faint bars and marks, and the strip "
    "says what has changed."
  </p>
  <p>
    "In the strip, the arrows move by a second, Page Up and Page Down by ten, and Home and End go "
    "to its ends. Tab goes on to the red marks, where the arrows choose one and Enter picks it."
  </p>
}
