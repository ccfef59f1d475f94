// The countywide verdict: its headline, its chart and the county's totals.
import ../browse
import ./skyline { Skyline }
import ./verdict { Headline }

// It takes no parameters, so nothing that's been filtered can be passed in either.
pub view Front() {
  // Filters never alter the verdict. Nothing here, at any depth, reads how the table is searched,
  // filtered, sorted or grouped.
  claim never uses browse.query except [skyline.SpikeButton]
  claim never uses browse.table except [skyline.SpikeButton]
  claim never uses browse.grouping except [skyline.SpikeButton]

  <section class="front" aria-label="Countywide verdict"><Headline/><Skyline/></section>
}
