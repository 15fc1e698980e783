import widgets/shortcuts { Listener }
import widgets/toasts
import widgets/tooltips
import ./contact_sheet { ContactSheet }
import ./fit_bar { FitBar }
import ./keys { Shortcut, commands }
import ./masthead { Masthead }
import ./playback
import ./sidebar { Sidebar }
import ./speed_table { SpeedTable }
import ./stage { Stage }
import ./studio
import ./timeline { Timeline }
import ./transport { Transport }

fn run(shortcut: Shortcut) {
  match shortcut {
    :play => playback.toggle()
    :undo => studio.undo()
    :redo => studio.redo()
    :shrink_stage => stage.shrink()
  }
}

view Page() {
  var listener = Listener()

  <div class="page dark" on.keydown={if @listener.press(event, commands) is some(id) { run(id) }}>
    <Masthead/>
    <main>
      <div class="desk">
        <Stage/>
        <section class="time" aria-label="Timeline">
          <FitBar/>
          <Transport/>
          <Timeline/>
        </section>
        <Sidebar/>
      </div>
      <ContactSheet/>
      <SpeedTable/>
    </main>
    <toasts.ToastList/>
    <tooltips.Tooltips/>
  </div>
}
