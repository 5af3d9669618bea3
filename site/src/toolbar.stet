// The buttons that float over the sheet.
import icons { Icon }
import ./arranging
import ./commands { Action, run }
import ./hand
import ./peek
import ./studio

pub view Toolbar() {
  <div class="toolbar" role="group" aria-label="Tools">
    <ActionButton id={:draw} aria-pressed={hand.tool == :brush and not peek.is_on}>
      <Icon name={icons.brush}/><span>"Draw"</span>
    </ActionButton>
    <ActionButton id={:erase} aria-pressed={hand.tool == :eraser and not peek.is_on}>
      <Icon name={icons.eraser}/><span>"Erase"</span>
    </ActionButton>
    <ActionButton id={:arrange} aria-pressed={hand.tool == :arranger and not peek.is_on}>
      <Icon name={icons.move}/><span>"Arrange"</span>
    </ActionButton>
    <ActionButton id={:join} aria-pressed={hand.tool == :joiner and not peek.is_on}>
      <Icon name={icons.link_2}/><span>"Join"</span>
    </ActionButton>
    <ActionButton id={:peek} aria-pressed={peek.is_on}>
      <Icon name={icons.rotate_3d}/><span>"Side view"</span>
    </ActionButton>
    <hr/>
    <ActionButton id={:undo} disabled={not studio.can_undo and not arranging.is_holding}>
      <Icon name={icons.undo_2}/>
    </ActionButton>
    <ActionButton id={:redo} disabled={not studio.can_redo}>
      <Icon name={icons.redo_2}/>
    </ActionButton>
    <hr/>
    <ActionButton id={:clear} disabled={studio.figure.is_empty()}>
      <Icon name={icons.file}/><span>"New sheet"</span>
    </ActionButton>
  </div>
}

view ActionButton(id: Action, children: view(), ...button) {
  <button class="ghost" aria-label={id.label} data-tip={id.label} on.click={run(id)} ...>
    children()
  </button>
}
