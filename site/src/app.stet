import ./views/stage { Stage }

view Page() {
  <main class="dark">
    <div class="tank"><Stage/></div>
  </main>
}
