// A made level's name, its drops and its time.
import ../rules/layout { Layout, Name }
import ../rules/made { Made }
import ./draft
import ./edits
import ./naming

pub view Settings(level: Made) {
  live is_misnamed = naming.typing is some(typing) and Name.of(typing.text.trim()) is none

  <div class="fields">
    <label class="longer">
      "Name"
      <input
        value={naming.typing?.text else "{level.name}"}
        aria-invalid={@is_misnamed}
        on.input={naming.type_name(value)}
        on.blur={naming.finish()}
      />
    </label>
    <Choice
      label="Drops"
      least={1}
      most={6}
      chosen={level.layout.drops}
      on.choose={edits.change(Layout { ..level.layout, drops: value }, draft.selected)}
    />
    <Choice
      label="Seconds"
      least={20}
      most={90}
      chosen={level.layout.seconds}
      on.choose={edits.change(Layout { ..level.layout, seconds: value }, draft.selected)}
    />
  </div>
  if @is_misnamed {
    <p class="danger" role="alert">"A name has 1 to 30 characters."</p>
  }
}

view Choice(label: Str, least: Int, most: Int, chosen: Int, on.choose: Int) {
  <label>
    {label}
    <select value={chosen} on.change={on.choose(value)}>
      for number in least..=most { <option value="{number}">"{number}"</option> }
    </select>
  </label>
}
