import widgets/toasts
import ./views/groups { Groups }
import ./views/receipt { Receipt }

view Page() {
  <main>
    <div class="work">
      <section class="panel" aria-label="Screening">
        <Groups/>
      </section>
    </div>
    <div class="side"><Receipt/></div>
  </main>
  <toasts.ToastList/>
}
