// The panel that starts a search for a faster order, and gives its answer.
import icons { Icon }
import ./editor
import ./finder
import ./search { Offer, Search }

pub view SearchPanel() {
  if editor.score.actions.size < 2 { return }

  <section class="panel search" aria-label="Search for an order" tabindex="-1">
    <button on.click={if finder.is_running { finder.stop() } else { finder.start() }}>
      if finder.is_running {
        <span class="spinner" aria-hidden="true"></span>
        "Stop searching"
      } else {
        <Icon name={icons.search}/>
        if editor.desk.is_solved() { "Find a faster order" } else { "Find an order that works" }
      }
    </button>
    <div class="report" role="status">
      if finder.search is some(search) {
        if finder.is_running {
          <Progress shortest={search.shortest()}/>
        } else {
          <Answer search={search}/>
        }
      }
    </div>
    if not finder.is_running and finder.search?.best is not none {
      <div class="row">
        if editor.counts_as_puzzle {
          <button on.click={finder.dismiss()}>"Hide the hint"</button>
        } else {
          <button class="primary" on.click={finder.use_offer()}>"Use it"</button>
          <button class="ghost" on.click={finder.dismiss()}>"Keep my order"</button>
        }
      </div>
    }
  </section>
}

view Progress(shortest: Int?) {
  <p class="gain">
    "Best so far: "
    if shortest is some(period) { "{period} ticks" } else { "none yet" }
  </p>
}

view Answer(search: Search) {
  if search.best is some(offer) {
    if editor.counts_as_puzzle {
      <Hint offer={offer}/>
    } else {
      <FullOffer offer={offer} own_period={search.own_period}/>
    }
  } else if not search.is_finished() {
    wanted = if search.own_period is none { "an order that works" } else { "a faster order" }
    <p class="gain">"The search ended without finding {wanted}."</p>
  }
  <p class="assurance">{search.conclusion().sentence}</p>
}

view Hint(offer: Offer) {
  <p class="gain">"Hint: {offer.period} ticks, in {offer.drags().with_noun("drag", "drags")}."</p>
}

view FullOffer(offer: Offer, own_period: Int?) {
  drags = offer.drags().with_noun("drag", "drags")

  <p class="gain">
    match own_period {
      some(own) => "From {own} ticks to {offer.period}, in {drags}."
      none => "From a contradiction to {offer.period} ticks, in {drags}."
    }
  </p>
  <ol class="offered" aria-label="The offered order">
    for action in offer.score.actions key action {
      <li class="kind-{action.kind.name}">{action.name()}</li>
    }
  </ol>
}
