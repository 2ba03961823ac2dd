// The buttons that choose what the pointer does, and how hard the winter is.
import icons { Drawing, Icon }
import ./hand
import ./rules/land { Brush }
import ./rules/weather { Winter }
import ./session

pub view Toolbox() {
  <div class="segmented tools" role="group" aria-label="Tools">
    <Tool
      brush={none}
      label="Watch"
      icon={icons.eye}
      tip="Drag to look around, or pick a dinosaur"
    />
    <Tool
      brush={:ferns}
      label="Ferns"
      icon={icons.sprout}
      tip="Paint fern beds, which stand above the snow"
    />
    <Tool
      brush={:crags}
      label="Crags"
      icon={icons.mountain}
      tip="Raise crags, which nobody can cross"
    />
    <Tool
      brush={:water}
      label="Water"
      icon={icons.droplet}
      tip="Flood the way, which is slow and costly to wade"
    />
    <Tool
      brush={:clear}
      label="Clear"
      icon={icons.eraser}
      tip="Clear crags and water, and stop a fern bed from growing back"
    />
  </div>
}

view Tool(brush: Brush?, label: Str, icon: Drawing, tip: Str) {
  <button
    aria-label={label}
    aria-pressed={hand.brush == brush}
    data-tip={tip}
    on.click={hand.pick_up(brush)}
  >
    <Icon name={icon}/>
    <span>{label}</span>
  </button>
}

pub view WinterPicker() {
  <div class="winter" role="group" aria-label="This year's winter">
    <Icon name={icons.snowflake}/>
    <span class="wide-only">"This winter"</span>
    <div class="segmented">
      for winter in Winter.all {
        <button
          class="small"
          aria-pressed={session.player.winter() == winter}
          data-tip="You know what's coming. The animals don't."
          on.click={session.choose_winter(winter)}
        >
          {winter.name}
        </button>
      }
    </div>
  </div>
}
