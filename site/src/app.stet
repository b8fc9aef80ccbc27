import ./views/receipt { Receipt }

view Page() {
  <main>
    <div class="side"><Receipt/></div>
  </main>
}
