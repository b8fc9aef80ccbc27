import widgets/toasts
import widgets/tooltips
import ./views/blocks { Blocks }
import ./views/groups { Groups }
import ./views/interviews { Interviews }
import ./views/pool { CrowdPicture, Headline, SharingNote }
import ./views/rates { RateCard }
import ./views/receipt { Receipt }
import ./views/trade_off { TradeOff }

view Page() {
  <main>
    <div class="work">
      <section class="panel" aria-label="Groups and their pool">
        <Headline/>
        <CrowdPicture/>
        <Groups/>
        <SharingNote/>
      </section>
      <TradeOff/>
      <Blocks/>
      <Interviews/>
      <RateCard/>
    </div>
    <div class="side"><Receipt/></div>
  </main>
  <toasts.ToastList/>
  <tooltips.Tooltips/>
}
