// What the panel says when there's no answer to give.
import ../bench
import ../rules/chain { Step }
import ../rules/links { Link }
import ../rules/mending { Missing }
import ../rules/roles { Role }
import ../tools
import ./letter { Letter }
import ./one_press { OnePress }

pub view NoGap() {
  <div class="verdict">
    <h2>"Which gap matters?"</h2>
    <p>"Mark up the drawing, and the page will find the chain of dimensions that controls it."</p>
  </div>
  <ol class="how">
    <li><b>"Mark the faces that touch"</b> " when the parts are pushed to one side."</li>
    <li><b>"Add dimensions,"</b> " each with how far over or under it may come out."</li>
    <li><b>"Pick the gap"</b> " by the face on each side of it."</li>
  </ol>
}

pub view Touching(touches: [Step]) {
  <div class="verdict doubtful">
    <h2>"These faces are marked as touching"</h2>
    <p>
      "No dimension is in the gap's chain, so nothing has been added up. "
      "You can remove the touch, or pick another gap."
    </p>
  </div>
  <ul class="marks">
    for step in touches key step.link { <Removable link={step.link} role={:across_gap}/> }
  </ul>
}

pub view Broken() {
  <div class="verdict doubtful">
    <h2>"The chain is broken"</h2>
    <p>"Nothing ties one side of the gap to the other, so it has no size yet."</p>
  </div>
  <section>
    <h3>"This would complete it"</h3>
    <ul class="marks">
      for i, missing in mending.suggest(bench.section, bench.study) key i {
        <li>
          <span class="what">{describe(missing)}</span>
          <button
            class="small"
            aria-label="Add: {describe(missing)}"
            on.click={tools.supply(missing)}
          >
            "Add"
          </button>
        </li>
      }
    </ul>
    <p class="muted">"That's a guess from the drawing. Check it against the real joint."</p>
  </section>
}

fn describe(missing: Missing) -> Text {
  match missing {
    :touch(span) => bench.section.describe_touch(span)
    :dimension(span) => "A dimension from {bench.section.describe_span(span)}"
  }
}

pub view Competing(first: [Step], second: [Step]) {
  <div class="verdict doubtful">
    <h2>"Two chains compete"</h2>
    <p>"There's more than one way to add up this gap, so it has no single answer."</p>
  </div>
  <Branch title="Only in chain 1" role={:first_only} own={first} other={second}/>
  <Branch title="Only in chain 2" role={:second_only} own={second} other={first}/>
  <p class="muted">
    "Keep the chain whose sizes you'll really make and measure. Then remove a mark from the other."
  </p>
}

view Branch(title: Str, role: Role, own: [Step], other: [Step]) {
  <section class="role-{role.name}">
    <h3>{title}</h3>
    <ul class="marks">
      for step in own.filter(step => not other.any(it => it.at == step.at)) key step.link {
        <Removable link={step.link} role={role}/>
      }
    </ul>
  </section>
}

view Removable(link: Link, role: Role) {
  <li>
    if link.dimension() is some(dimension) {
      <Letter dimension={dimension} role={role}/>
      <span class="what">{dimension.name} <small>{dimension.limits.text()}</small></span>
    } else {
      <span class="what">{bench.section.describe_touch(link.span)}</span>
    }
    <OnePress job={link}>
      <button
        class="small"
        aria-label="Remove {link.dimension()?.letter() else bench.section.describe_touch(link.span)}"
        on.click={bench.change(study => study.remove(link))}
      >
        "Remove"
      </button>
    </OnePress>
  </li>
}
