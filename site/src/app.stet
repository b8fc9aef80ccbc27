import widgets/toasts
import ./views/blocks { Blocks }
import ./views/groups { Groups }
import ./views/pool { CrowdPicture, Headline, SharingNote }
import ./views/receipt { Receipt }

view Page() {
  <main>
    <div class="work">
      <section class="panel" aria-label="Screening">
        <Headline/>
        <CrowdPicture/>
        <Groups/>
        <SharingNote/>
      </section>
      <Blocks/>
    </div>
    <div class="side"><Receipt/></div>
  </main>
  <toasts.ToastList/>
}
