// A made level's name, its drops and its time.
import ../rules/layout { Layout, Name }
import ../rules/made { Made }
import ./draft

pub view Settings(level: Made) {
  live is_misnamed = draft.typing is some(typing) and Name.of(typing.text.trim()) is none

  <div class="fields">
    <label class="longer">
      "Name"
      <input
        value={draft.typing?.text else "{level.name}"}
        aria-invalid={@is_misnamed}
        on.input={draft.type_name(value)}
        on.blur={draft.finish_typing()}
      />
    </label>
    <Choice
      label="Drops"
      least={1}
      most={6}
      chosen={level.layout.drops}
      on.choose={draft.change(Layout { ..level.layout, drops: value }, draft.selected)}
    />
    <Choice
      label="Seconds"
      least={20}
      most={90}
      chosen={level.layout.seconds}
      on.choose={draft.change(Layout { ..level.layout, seconds: value }, draft.selected)}
    />
  </div>
  if @is_misnamed {
    <p class="danger" role="alert">"A name has 1 to 30 characters."</p>
  }
}

view Choice(label: Str, least: Int, most: Int, chosen: Int, on.choose: Int) {
  <label>
    {label}
    <select value={chosen} on.change={on.choose(value)}>
      for number in least..=most { <option value="{number}">"{number}"</option> }
    </select>
  </label>
}
