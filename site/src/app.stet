import ./stage/stage { Stage }

view Page() {
  <main class="app"><Stage/></main>
}
