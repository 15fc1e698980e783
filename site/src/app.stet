import widgets/shortcuts { Command, Listener }
import widgets/toasts
import widgets/tooltips
import ./contact_sheet { ContactSheet }
import ./fit_bar { FitBar }
import ./masthead { Masthead }
import ./playback
import ./sidebar { Sidebar }
import ./speed_table { SpeedTable }
import ./stage { Stage }
import ./studio
import ./timeline { Timeline }
import ./transport { Transport }

type Shortcut = play | undo | redo | shrink_stage

const commands: List<Command<Shortcut>> = [
  Command { id: :play, label: "Play or pause", keys: "k" },
  Command { id: :undo, label: "Undo", keys: "mod+z" },
  Command { id: :redo, label: "Redo", keys: "mod+shift+z" },
  Command { id: :shrink_stage, label: "Show the controls", keys: "escape" },
]

fn run(shortcut: Shortcut) {
  match shortcut {
    :play => playback.toggle()
    :undo => studio.undo()
    :redo => studio.redo()
    :shrink_stage => stage.shrink()
  }
}

view Page() {
  var listener = Listener()

  <div class="page dark" on.keydown={if @listener.press(event, commands) is some(id) { run(id) }}>
    <Masthead/>
    <main>
      <div class="desk">
        <Stage/>
        <section class="time" aria-label="Timeline">
          <FitBar/>
          <Transport/>
          <Timeline/>
        </section>
        <Sidebar/>
      </div>
      <ContactSheet/>
      <SpeedTable/>
    </main>
    <toasts.ToastList/>
    <tooltips.Tooltips/>
  </div>
}
