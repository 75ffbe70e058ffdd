import ./field { Field }

view Page() {
  <main class="game dark">
    <header>
      <h1>"Break the Ant Mill"</h1>
    </header>
    <div class="stage"><Field/></div>
  </main>
}
