// What a newcomer needs to know, and where the idea comes from.
pub view Notes() {
  <details class="notes">
    <summary>"How it works"</summary>
    <ul>
      <li>
        "Drag to draw. Each drop makes one short stroke, and the clock starts with the first."
      </li>
      <li>
        "If a stroke slips, press Take back, or Z. You get its drop back, and the round goes on as if you had never drawn it. Any ants that it brought home are marching again."
      </li>
      <li>
        "Ants can't tell your scent from their own. They like strong trails and gentle turns."
      </li>
      <li>"By keyboard, tab to the field, move with the arrows, and press Enter at each end."</li>
      <li>"In My levels you can make a level of your own, win it, and send it to a friend."</li>
      <li>"Real army ants are nearly blind, and can march in a mill until they drop."</li>
    </ul>
  </details>
}
