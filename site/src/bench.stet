// The workbench, where the rope is laid out.
import icons { Icon }
import ./hands
import ./play
import ./rope
import ./strand_view { StrandView }
import ./tools { Tool }

pub view Bench() {
  <section class="bench panel" aria-label="Your rope">
    <Toolbar/>
    <ul class="strands" tabindex="-1">
      for index, strand in play.day.strands key index {
        <StrandView index={index} strand={strand}/>
      }
    </ul>
    <footer>
      <p id="cost">
        "This thread uses " <b>"{play.day.thread().sum()}"</b> " of your "
        <b>"{rope.total_sides(play.day.strands)}"</b> " sides of rope."
      </p>
    </footer>
  </section>
}

view Toolbar() {
  <header>
    <div class="segmented" role="group" aria-label="Tool">
      for tool in Tool.all {
        <button aria-pressed={hands.tool == tool} on.click={hands.choose(tool)}>
          match tool {
            :split => <Icon name={icons.split}/>
            :twist => <Icon name={icons.merge}/>
            :trim => <Icon name={icons.scissors}/>
          }
          {tool.label}
        </button>
      }
    </div>
    <b id="splits" class.spent={play.day.splits == 0}>
      "{play.day.splits.with_noun("split", "splits")} left"
    </b>
    <p id="hint" role="status" class.refused={hands.is_refused}>{hands.hint}</p>
    <button class="ghost undo" disabled={not play.can_undo} on.click={play.take_back()}>
      <Icon name={icons.undo_2}/>"Undo"
    </button>
  </header>
}
