// The buttons that float over the sheet. `camera.overlays` finds both bars by their classes, to fit
// a figure clear of them.
import icons { Icon }
import ./arranging
import ./commands { Action, is_available, run }
import ./hand
import ./keyboard
import ./peek
import ./studio

pub view Toolbar() {
  <div class="toolbar" role="group" aria-label="Tools">
    <ActionButton id={:draw} aria-pressed={hand.tool == :brush and not peek.is_on}>
      <Icon name={icons.brush}/><span>"Draw"</span>
    </ActionButton>
    <ActionButton id={:erase} aria-pressed={hand.tool == :eraser and not peek.is_on}>
      <Icon name={icons.eraser}/><span>"Erase"</span>
    </ActionButton>
    <ActionButton id={:arrange} aria-pressed={hand.tool == :arranger and not peek.is_on}>
      <Icon name={icons.move}/><span>"Arrange"</span>
    </ActionButton>
    <ActionButton id={:join} aria-pressed={hand.tool == :joiner and not peek.is_on}>
      <Icon name={icons.link_2}/><span>"Join"</span>
    </ActionButton>
    <ActionButton id={:peek} aria-pressed={peek.is_on}>
      <Icon name={icons.rotate_3d}/><span>"Side view"</span>
    </ActionButton>
    <hr/>
    <ActionButton id={:undo} disabled={not studio.can_undo and not arranging.is_holding}>
      <Icon name={icons.undo_2}/>
    </ActionButton>
    <ActionButton id={:redo} disabled={not studio.can_redo}>
      <Icon name={icons.redo_2}/>
    </ActionButton>
    <hr/>
    <ActionButton id={:clear} disabled={studio.figure.is_empty()}>
      <Icon name={icons.file}/><span>"New sheet"</span>
    </ActionButton>
  </div>
}

view ActionButton(id: Action, children: view(), ...button) {
  <button class="ghost" aria-label={id.label} data-tip={id.label} on.click={run(id)} ...>
    children()
  </button>
}

pub view ArrangeBar() {
  <div
    class="toolbar arrange-bar"
    role="group"
    aria-label="Held pieces"
    on.keydown={if arranging.is_holding { keyboard.steer(event) }}
  >
    <ArrangeButton id={:pick_all}><Icon name={icons.square_dashed}/></ArrangeButton>
    <ArrangeButton id={:turn}><Icon name={icons.rotate_cw}/></ArrangeButton>
    <ArrangeButton id={:mirror}><Icon name={icons.flip_vertical_2}/></ArrangeButton>
    <ArrangeButton id={:duplicate}><Icon name={icons.copy_icon}/></ArrangeButton>
    <ArrangeButton id={:remove}><Icon name={icons.trash_2}/></ArrangeButton>
    <ArrangeButton id={:put_down}><Icon name={icons.check}/></ArrangeButton>
  </div>
}

// After a click, Enter should land the pieces, and not press the button again. Someone who came by
// the keys stays on the button, for as long as it works.
view ArrangeButton(id: Action, children: view()) {
  <button
    class="ghost"
    disabled={not is_available(id)}
    on.click={
      run(id)
      if event.click_count > 0 or not arranging.is_holding { Window.focus("sheet") }
    }
  >
    children()
    {id.label}
  </button>
}
