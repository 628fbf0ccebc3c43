// The workbench, where the rope is laid out.
import ./play
import ./rope
import ./strand_view { StrandView }

pub view Bench() {
  <section class="bench panel" aria-label="Your rope">
    <ul class="strands">
      for index, strand in play.day.strands key index {
        <StrandView index={index} strand={strand}/>
      }
    </ul>
    <footer>
      <p id="cost">
        "This thread uses " <b>"{play.day.thread().sum()}"</b> " of your "
        <b>"{rope.total_sides(play.day.strands)}"</b> " sides of rope."
      </p>
    </footer>
  </section>
}
