// The fields for the gap that someone wants.
import ../bench
import ../rules/entry
import ../rules/fit { Wanted }
import ../rules/length

// The fields keep what's typed until both make sense, since moving a range takes two edits.
pub view WantedFields(wanted: Wanted) {
  var least = ""
  var most = ""
  var problem: Text? = none

  task follow_the_study {
    restart on wanted

    @least = length.show(wanted.least)
    @most = wanted.most.map(it => length.show(it)) else ""
    @problem = none
  }

  fn apply() {
    read = entry.read_wanted(@least, @most) catch mistake {
      @problem = mistake.message
      return
    }

    @problem = none
    bench.change(study => study.want(read))
  }

  <div class="wanted">
    <span>"Wanted: from"</span>
    <input
      aria-label="Smallest gap wanted"
      inputmode="decimal"
      value={edit @least}
      on.change={apply()}
    />
    <span>"to"</span>
    <input
      aria-label="Largest gap wanted"
      inputmode="decimal"
      placeholder="any"
      value={edit @most}
      on.change={apply()}
    />
    <span>"mm"</span>
    if @problem is some(problem) {
      <p class="danger" role="alert">"{problem} The answer still uses {wanted.text()}."</p>
    }
  </div>
}
