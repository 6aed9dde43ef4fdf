// Says what would put a gap right, and offers to do it.
import storage
import ../bench
import ../rules/fit
import ../rules/layers { LayerHeight }
import ../rules/length { show }
import ../rules/reprints { Offer, Reprints }
import ../rules/roles { role_in_chain }
import ../rules/shares
import ../rules/stack { Stack }
import ../rules/study { Gap }
import ./letter { Letter }
import ./one_press { OnePress }
import ./wanted

const most_offers = 3

// This belongs to the printer, so it's kept apart from the marks, their history and their links.
live layer_height = storage.slot("layer-height", LayerHeight.any_size)

// The reprints for the range in use, with just the offers that show.
live shown = with_first_offers(reprints.find(bench.study, bench.section, @layer_height.value))

fn with_first_offers(take found: Reprints) -> Reprints {
  found.offers.truncate(most_offers)
  found
}

// `seen` is what showed at the press. Entering a range that was typed since can change the offers.
fn take_offer(offer: Offer, seen: [Offer]) {
  if wanted.is_unentered_or_refused and not wanted.finish_typing() { return }

  if @shown.offers == seen {
    bench.change(study => study.change_dimension(offer.resized))
  } else {
    tell_of_new_offers()
  }
}

// The notice shows while this runs. Once the marks change it's over, even if Redo brings them back.
action tell_of_new_offers() {
  restart if running

  at_the_press = bench.study
  await until bench.study != at_the_press
}

pub view Advice(stack: Stack, gap: Gap) {
  match fit.remedy(stack.tightest, stack.loosest, gap.wanted) {
    :nothing => {}
    :move_gap(by) => <Resizing gap={gap} by={by}/>
    :cut_errors(by) => <Tightening stack={stack} by={by}/>
  }
  if tell_of_new_offers.running {
    <p class="news" role="alert" tabindex="-1" autofocus>
      "The offers have changed for the range that you typed, so no size was changed."
    </p>
  }
}

view Resizing(gap: Gap, by: Int) {
  height = @layer_height.value
  Reprints { offers, others_miss_in_layers, others_could_bind, others_could_spoil } = @shown

  <section class="advice">
    <h3>
      if by > 0 { "Open the gap by {show(by)} mm" } else { "Close the gap by {show(-by)} mm" }
    </h3>
    <LayerChoice/>
    if not offers.is_empty() {
      <p>"Any one of these reprints would do it."</p>
      if not bench.section.can_touch(gap.span) {
        <p>"These only put this distance right. Check the joint's fit before you reprint."</p>
      }
    } else if not others_miss_in_layers and not others_could_bind and not others_could_spoil {
      <p>"No one printed part in the chain can take all of that, so look at the others."</p>
    }
    for offer in offers key offer.step.at {
      <OnePress job={offer.resized.limits.size}>
        <OfferButton offer={offer} height={height} on.press={take_offer(offer, offers)}/>
      </OnePress>
    }
    if others_miss_in_layers {
      <p>"Reprints that can't do it in whole layers of {height.label()} are left out."</p>
    }
    if others_could_bind {
      <p>"Reprints that could make the joint bind, or bind more, are left out."</p>
    }
    if others_could_spoil {
      <p>"Reprints that could spoil a part's shape are left out."</p>
    }
  </section>
}

view LayerChoice() {
  // Every change to the marks, and every step through their history, ends in that call.
  claim bench.save never called

  <label class="layer-height">
    "Layer height"
    <select value={@layer_height.value} on.change={@layer_height.set(value)}>
      for choice in LayerHeight.all {
        <option value={choice.name}>{choice.label()}</option>
      }
    </select>
  </label>
}

// Taking the focus would enter a typed range, and change or move the button in the middle of a
// press.
view OfferButton(offer: Offer, height: LayerHeight, on.press) {
  size = offer.resized.limits.size
  in_layers = height.layers_in(size).map(count => count.with_noun("layer"))
  label = "Make {offer.resized.letter()} {show(size)} mm"

  <button
    class="offer"
    aria-label={if in_layers is some(count) { "{label}, {count}" } else { label }}
    on.mousedown={if wanted.is_unentered_or_refused { event.prevent_default() }}
    on.click={on.press()}
  >
    <Letter dimension={offer.resized} role={role_in_chain(offer.step)}/>
    <span class="name">{offer.resized.name}</span>
    <span>"{show(offer.was)} → " <b>{show(size)}</b></span>
    if in_layers is some(count) { <small class="layers">{count}</small> }
  </button>
}

view Tightening(stack: Stack, by: Int) {
  majors = shares.ranked(stack).filter(step => shares.is_major(step, stack))
  letters = majors.filter_map(step => step.link.dimension()?.letter())

  <section class="advice">
    <h3>"Cut the errors by {show(by)} mm"</h3>
    <p>
      "They add up to {show(stack.spread())} mm, and you've allowed {show(stack.spread() - by)} mm, "
      "so no change of size will be enough. Start with {letters.join(", ")}."
    </p>
  </section>
}
