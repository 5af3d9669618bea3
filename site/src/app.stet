// Impossible Beam Brush. README.md says what's in each file.
import widgets/shortcuts
import widgets/toasts
import widgets/tooltips
import ./commands { run }
import ./header { Header }
import ./panel { Panel }
import ./stage { Stage }

view Page() {
  var listener = shortcuts.Listener()

  <div
    class="studio"
    on.keydown={if @listener.press(event, commands.listened_for) is some(id) { run(id) }}
  >
    <Header/>
    <main><Stage/><Panel/></main>
    <toasts.ToastList/>
    <tooltips.Tooltips/>
  </div>
}
