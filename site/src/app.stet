import ./views/returns { Returns }
import ./views/verdict { Headline }

view Page() {
  <div class="page">
    <header class="masthead">
      <span class="nameplate">"The Canvass"</span>
      <span class="kicker wide-only">
        "Larkin County · General election · Ballot reconciliation"
      </span>
    </header>
    <main>
      <section class="front" aria-label="Countywide verdict"><Headline/></section>
      <Returns/>
    </main>
  </div>
}
