// The card of the animal that the viewer is watching.
import icons { Icon }
import ./portrait { Reason }
import ./rules/animal { Identity }
import ./session

pub view Card(who: Identity) {
  <aside class="watched" aria-label="The animal that you're watching">
    <button class="ghost icon small" aria-label="Stop watching" on.click={session.stop_watching()}>
      <Icon name={icons.x}/>
    </button>
    if portrait.of(who, session.world) is some(animal) {
      <h2>{animal.kind}</h2>
      <p class="doing">"{animal.age} · {animal.doing}"</p>
      <p class="fat">
        "Fat now " <meter max="100" value={animal.fullness}></meter> " {animal.fullness}%"
      </p>
      <h3>{animal.verdict}</h3>
      <p class="poles" aria-hidden="true">
        <span class="stay">"stay"</span><span class="walk">"walk"</span>
      </p>
      for reason in animal.reasons { <Weight reason={reason}/> }
    } else {
      <p>"This animal isn't alive at this time."</p>
    }
  </aside>
}

view Weight(reason: Reason) {
  side = if reason.weight > 0 { "walk" } else { "stay" }

  <div class="reason">
    <span><b>{reason.name}</b>" {reason.fact}"</span>
    <span class="scale" role="img" aria-label="{reason.weight.abs()} to {side}">
      <i
        class={if reason.weight > 0 { "walk" } else { "stay" }}
        style.width="{min(reason.weight.abs() * 2, 50)}%"
      ></i>
    </span>
  </div>
}
