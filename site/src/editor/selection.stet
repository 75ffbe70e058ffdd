// What can be done to the selected piece, and how thick the next root or puddle will be.
import icons { Icon }

import ../rules/editing { can_remove }
import ../rules/layout { Layout, MillSize, PlacedMill }
import ../rules/mill { Spin }
import ../rules/sketch { greatest_thickness, least_thickness }
import ./draft
import ./edits
import ./tools

pub view Selection(layout: Layout) {
  if tools.tool is :root | :puddle {
    <label>
      "Thickness: {tools.thickness}"
      <input
        type="range"
        aria-label="Thickness"
        min={least_thickness}
        max={greatest_thickness}
        step="2"
        value={tools.thickness}
        on.input={tools.set_thickness(value)}
      />
    </label>
  }

  piece = draft.selected else return

  <div class="selection">
    <span id="selected">
      {piece.label()}
      match piece {
        :nest => " at ({layout.nest.x}, {layout.nest.y})"
        :mill(i) => " at ({layout.mills[i].center.x}, {layout.mills[i].center.y})"
        else => {}
      }
    </span>
    <button class="small" disabled={not can_remove(layout, piece)} on.click={tools.remove(piece)}>
      <Icon name={icons.trash}/>"Remove"
    </button>
  </div>
  if piece is :mill(index) { <MillFields layout={layout} index={index}/> }
}

view MillFields(layout: Layout, index: Int) {
  fn change(next: PlacedMill) {
    var changed = copy layout
    changed.mills[index] = next
    edits.change(changed, :mill(index))
  }

  mill = layout.mills.get(index) else return

  <div class="fields">
    <select
      aria-label="Size"
      value={mill.size}
      on.change={change(PlacedMill { ..mill, size: value })}
    >
      for size in MillSize.all { <option value={size.name}>"{size.ants} ants"</option> }
    </select>
    <select
      aria-label="Turning"
      value={mill.spin}
      on.change={change(PlacedMill { ..mill, spin: value })}
    >
      for spin in Spin.all { <option value={spin.name}>{spin.name}</option> }
    </select>
  </div>
}
