// Says what would put a gap right, and offers to do it.
import storage
import ../bench
import ../rules/fit
import ../rules/layers { LayerHeight }
import ../rules/length { show }
import ../rules/reprints { Offer, Reprints }
import ../rules/roles { role_in_chain }
import ../rules/shares
import ../rules/stack { Stack }
import ../rules/study { Gap, Study }
import ./letter { Letter }
import ./wanted

const most_offers = 3

// This belongs to the printer, so it's kept apart from the marks, their history and their links.
live layer_height = storage.slot("layer-height", LayerHeight.any_size)

// The marks as they were left by a press that changed the offers, until they next change.
var left_by_press: Study? = none

task forget_the_press {
  restart on bench.study

  if @left_by_press != bench.study { @left_by_press = none }
}

fn first_few(offers: [Offer]) -> List<Offer> { offers[..min(offers.size, most_offers)] }

// `shown` was worked out for the range in use, and another may have been typed since.
fn take_offer(offer: Offer, shown: [Offer]) {
  if wanted.is_unentered_or_refused and not wanted.finish_typing() { return }

  if first_few(reprints.find(bench.study, bench.section, @layer_height.value).offers) == shown {
    bench.change(study => study.change_dimension(offer.resized))
  } else {
    @left_by_press = bench.study
  }
}

pub view Advice(stack: Stack, gap: Gap) {
  match fit.remedy(stack.tightest, stack.loosest, gap.wanted) {
    :nothing => {}
    :move_gap(by) => <Resizing gap={gap} by={by}/>
    :cut_errors(by) => <Tightening stack={stack} by={by}/>
  }
  if @left_by_press == bench.study {
    <p class="news" role="alert" tabindex="-1" autofocus>
      "The offers have changed for the range that you typed, so no size was changed."
    </p>
  }
}

view Resizing(gap: Gap, by: Int) {
  height = @layer_height.value
  Reprints { offers, others_miss_in_layers, others_could_bind, others_could_spoil } =
    reprints.find(bench.study, bench.section, height)
  shown = first_few(offers)

  <section class="advice">
    <h3>
      if by > 0 { "Open the gap by {show(by)} mm" } else { "Close the gap by {show(-by)} mm" }
    </h3>
    <LayerChoice/>
    if not offers.is_empty() {
      <p>"Any one of these reprints would do it."</p>
      if not bench.section.can_touch(gap.span) {
        <p>"These only put this distance right. Check the joint's fit before you reprint."</p>
      }
    } else if not others_miss_in_layers and not others_could_bind and not others_could_spoil {
      <p>"No one printed part in the chain can take all of that, so look at the others."</p>
    }
    // A new size gets a new button, so that the rest of a double click can't take it unseen.
    for offer in shown key (offer.step.at, offer.resized.limits.size) {
      <OfferButton offer={offer} height={height} on.press={take_offer(offer, shown)}/>
    }
    if others_miss_in_layers {
      <p>"Reprints that can't do it in whole layers of {height.label()} are left out."</p>
    }
    if others_could_bind {
      <p>"Reprints that could make the joint bind, or bind more, are left out."</p>
    }
    if others_could_spoil {
      <p>"Reprints that could spoil a part's shape are left out."</p>
    }
  </section>
}

view LayerChoice() {
  // Every change to the marks, and every step through their history, ends in that call.
  claim bench.save never called

  <label class="layer-height">
    "Layer height"
    <select value={@layer_height.value} on.change={@layer_height.set(value)}>
      for choice in LayerHeight.all {
        <option value={choice.name}>{choice.label()}</option>
      }
    </select>
  </label>
}

// Taking the focus would enter a typed range, and change or move the button in the middle of a
// press.
view OfferButton(offer: Offer, height: LayerHeight, on.press) {
  size = offer.resized.limits.size
  in_layers = height.layers_in(size).map(count => count.with_noun("layer"))
  label = "Make {offer.resized.letter()} {show(size)} mm"

  <button
    class="offer"
    aria-label={if in_layers is some(count) { "{label}, {count}" } else { label }}
    on.mousedown={if wanted.is_unentered_or_refused { event.prevent_default() }}
    on.click={on.press()}
  >
    <Letter dimension={offer.resized} role={role_in_chain(offer.step)}/>
    <span class="name">{offer.resized.name}</span>
    <span>"{show(offer.was)} → " <b>{show(size)}</b></span>
    if in_layers is some(count) { <small class="layers">{count}</small> }
  </button>
}

view Tightening(stack: Stack, by: Int) {
  majors = shares.ranked(stack).filter(step => shares.is_major(step, stack))
  letters = majors.filter_map(step => step.link.dimension()?.letter())

  <section class="advice">
    <h3>"Cut the errors by {show(by)} mm"</h3>
    <p>
      "They add up to {show(stack.spread())} mm, and you've allowed {show(stack.spread() - by)} mm, "
      "so no change of size will be enough. Start with {letters.join(", ")}."
    </p>
  </section>
}
