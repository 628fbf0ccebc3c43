// The end of the day, with its takings and a line for each roll.
import fields
import extra/data_table
import ./game { Game }
import ./history
import ./ledger { Attempt }
import ./play
import ./saves
import ./wording

data Line { needle: Text, thread: Text, chance: Text, rolled: Int, coins: Int }
Line is fields.Fields

fn line_for(attempt: Attempt) -> Line {
  odds = attempt.odds()
  title = attempt.needle.kind.title
  thread = wording.notation(attempt.thread())
  Line {
    needle: if attempt.is_splice() { "{title} splice" } else { "{title} {attempt.needle.eye()}" },
    thread: if attempt.is_splice() { "{attempt.start} + {thread}" } else { thread },
    chance: wording.percent(odds.fitting, odds.rolls()),
    rolled: attempt.total(),
    coins: attempt.coins(),
  }
}

pub view Summary(day: Game) {
  live coins = ledger.coins(day)
  live expected = ledger.expected_coins(day)
  live from_splices = ledger.splice_coins(day)
  live from_first_rolls = @coins - (@from_splices else 0)

  // Undo can't reach a roll. So if it's allowed and the day didn't end in a pass, a roll was let
  // go.
  live ended_in_pass =
    day.outcomes.last_where(outcome => outcome is not :out_of_reach) is some(:passed)

  <section class="summary panel" aria-label="The day's takings">
    <header>
      <h2 tabindex="-1" autofocus>"{@coins} coins of 100"</h2>
      <p id="rank">{wording.rank(@coins)}</p>
      <p id="luck">
        if ledger.attempts(day).is_empty() {
          "You didn't roll a single thread."
        } else {
          rolls = if @from_splices is none { "threads" } else { "first rolls" }
          "On average, your {rolls} would earn {@expected.to_fixed(1)}. "
          {wording.luck(@from_first_rolls, @expected)}
        }
      </p>
      if @from_splices is some(earned) { <p id="splices">"Splices earned {earned} coins."</p> }
    </header>
    if not ledger.attempts(day).is_empty() { <Rolls attempts={ledger.attempts(day)}/> }
    <footer>
      <p id="best">"Best day: {saves.best} coins"</p>
      if history.can_undo {
        <button class="ghost" on.click={play.take_back()}>
          if @ended_in_pass { "Undo the pass" } else { "Undo letting go" }
        </button>
      }
      <button on.click={play.repeat_day()}>"Same needles again"</button>
      <button class="primary big" on.click={play.start_new_day()}>"Start a new day"</button>
    </footer>
  </section>
}

view Rolls(attempts: List<Attempt>) {
  live columns = [
    data_table.column("needle", "Needle", sortable: false),
    data_table.column("thread", "Thread", sortable: false),
    data_table.column("chance", "Chance", sortable: false, numeric: true),
    data_table.column("rolled", "Rolled", sortable: false, numeric: true),
    data_table.column("coins", "Coins", sortable: false, numeric: true),
  ]
  live table = data_table.table(attempts.map(line_for), line => line.needle, @columns)

  <data_table.Table table={@table} label="Your rolls" cards={false}/>
}
